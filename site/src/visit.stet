// Where this visit began, by its address and the ribbons that had been saved.
import router

import ./link
import ./ribbons

pub var opening = link.opening(router.query(link.parameter), ribbons.progress)
