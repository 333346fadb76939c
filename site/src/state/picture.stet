// Where the books are drawn, which is what a tap goes by.
import ../layout/layout { Layout }
import ../layout/pose { Pose }
import ./world

// Each book's spine in the latest frame. Until the first, they're where that will put them.
pub var spines: List<Pose> = Layout(world.town, 0).books

pub fn show(take spines: List<Pose>) { @spines = spines }
