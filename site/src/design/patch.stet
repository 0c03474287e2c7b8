import ../geometry/arc { Arc }
import ./glass { Glass }

// An area of one glass, such as a petal or a ray. Patches are laid over each other like cut paper.
pub data Patch { outline: List<Arc>, glass: Glass }
