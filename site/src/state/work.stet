// The seam that's being worked on.
import ../files/samples { Sample }

pub var seam = Sample.cup_seam.seam()
