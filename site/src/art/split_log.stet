// A split log, whose two halves lie open like a book.
import browser
import ../rules/bed_log { BedLog }
import ../rules/film { Frame }
import ./brush { Pen, blend, eased, hex }
import ./chalk { draw_mark }
import ./gesture { Motion, swing_seconds }
import ./layout { bench_top, face_left, face_top, log_length, scene_height, scene_width }
import ./mushrooms { draw_crop_in_section }
import ./portraits { draw_log }
import ./split_face { draw_face }
import ./tools { draw_axe }

const gap = 44.0

pub fn draw_split_log(pen: Pen, log: BedLog, frame: Frame, motion: Motion?) {
  // A knock is only ever laid over the wood that it was made on.
  claim before draw_face(_, _, wood, plugs, _) { wood == frame.wood and plugs == frame.plugs }
  claim before draw_mark(_, mark, _) { frame.marks.has(mark) }
  claim before draw_crop_in_section(_, mushrooms) { mushrooms == frame.mushrooms }

  seconds = motion?.seconds else 10.0
  opening = eased(seconds, swing_seconds, swing_seconds + 0.8)
  pen.fill_style = hex(0x120e09).faded(0.72 * opening).css()
  pen.fill_rect(0, 0, scene_width, scene_height)
  pen.translate(face_left, blend(bench_top, face_top, opening))
  if opening > 0.0 {
    draw_face(pen, log, frame.wood, frame.plugs, shows_food: true)
  }

  // The far half turns over on a hinge along its top, so first its bark shows and then its face.
  pen.save()
  pen.translate(0, -gap / 2.0 * opening)
  pen.scale(1, 1.0 - 2.0 * opening)
  pen.translate(0, gap / 2.0 * opening)
  if opening < 0.5 {
    draw_log(pen, log)
  } else {
    draw_face(pen, log, frame.wood, frame.plugs, shows_food: false)
  }

  pen.restore()
  if opening == 1.0 {
    draw_crop_in_section(pen, frame.mushrooms)
    for mark in frame.marks { draw_mark(pen, mark, is_fresh: true) }
  }

  pen.global_alpha = 1.0 - eased(seconds, swing_seconds + 0.1, swing_seconds + 0.4)
  draw_axe(pen, log_length / 2.0, blend(-360.0, 30.0, min(seconds / swing_seconds, 1.0).powi(2)))
}
