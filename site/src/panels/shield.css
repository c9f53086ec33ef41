.shield { position: fixed; z-index: 100; translate: -50% -50%; user-select: none; touch-action: manipulation }
