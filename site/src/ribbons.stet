// The ribbons that this browser has saved.
import storage

import ./fairs { Fair }
import ./judging { Ribbon }
import ./progress { Progress }

live saved = storage.slot("progress", Progress {}, shows_notice: false)

pub live progress = @saved.value
pub live unsaved: Progress? = if @saved.has_failed { @progress } else { none }

pub fn award(fair: Fair, ribbon: Ribbon) { @saved.change(it => it.record(fair, ribbon)) }
