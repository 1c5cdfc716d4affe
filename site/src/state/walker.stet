// Which size is on the table.
import ./work

// The first sample has most to show in its third size.
var chosen_size: Size = 2

pub live size: Size = min(@chosen_size, work.seam.sizes.size - 1)
pub live spans = work.seam.walk(@size)

pub fn choose_size(size: Size) { @chosen_size = size }
