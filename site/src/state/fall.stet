// The film of a collapse, which is played to its end and then rewound.
import ../motion/snapshot { Snapshot }
import ../motion/wreck { film_collapse, frames_a_second }
import ../rules/trial { Trial }
import ./desk

const rewind_speed = 2.5

var film: List<Snapshot> = []
var frame = 0.0

pub live is_at_start = @frame <= 0.0
pub live is_at_end = @frame >= F64(@film.size)

pub fn snapshot() -> Snapshot { @film[@frame.to_int_clamped(0, @film.size - 1)] }

pub fn load(trial: Trial) {
  @film = film_collapse(desk.gorge, trial)
  @frame = 0.0
}

pub fn play(seconds: F64) { @frame += seconds * frames_a_second }
pub fn rewind(seconds: F64) { @frame -= seconds * frames_a_second * rewind_speed }
