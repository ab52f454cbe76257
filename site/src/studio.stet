// The series that's open.
import ./sample/sample

pub live series = sample.series()
pub live story = @series.story()
