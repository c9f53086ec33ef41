<svg xmlns="http://www.w3.org/2000/svg" viewBox="0 0 32 32"><rect width="32" height="32" rx="7" fill="#141c33"/><path d="M4 22h24L22 10H10zM10 10l6 12 6-12" fill="none" stroke="#ffc53d" stroke-width="2.5" stroke-linejoin="round"/></svg>
