import ./grommets { Grommet }
import ./sleeves { Sleeve }

// The parts that the plant stocks, which all the branches choose from.
pub data SizeLists { sleeves: List<Sleeve>, grommets: List<Grommet> }
