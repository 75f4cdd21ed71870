// Mines that are small enough for a test to spell out the whole screen.
import io
import ./headings { loads_heading, stopes_heading }

// How many words to lengthen a stope's name by.
pub type WordCount = Int where 0 <= it <= 20

pub const stopes = stopes_heading + """
  1040 North,2027-01-04 06:00,20,1
  1040 South,2027-01-04 06:00,4200,210
  1065 North,2027-01-05 18:00,3000,150
  """

// These are out of order on purpose.
pub const loads = loads_heading + """
  B3,2027-01-06 07:00,LHD-3,9,
  B1,2027-01-04 07:00,LHD-1,12.5,
  B2,2027-01-04 08:00,LHD-2,10,1040 North
  """

// B2 is set aside once its stope's firing has been corrected.
pub const corrected = stopes.replace("North,2027-01-04 06:00", "North,2027-01-04 09:00")

pub const numbered_stopes = stopes_heading + """
  1040 North 1,2027-01-01 06:00,5000,250
  1040 North 2,2027-01-01 06:00,5000,250
  1040 North 10,2027-01-01 06:00,5000,250
  """

pub const one_load = "{loads_heading}B1,2027-01-02 06:00,LHD-1,12.5,\n"

// Returns each assigned load in the file, with its stope.
pub fn saved() -> List<Text> {
  io.read_text("loads.csv")
    .lines()[1..]
    .filter(line => not line.ends_with(","))
    .map(line => "{line.cut(',').0} {line.cut_last(',').1 else ""}")
}
