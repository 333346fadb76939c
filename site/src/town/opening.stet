// The town as a visitor first finds it.
import shading { Vec2, noise, vec2 }
import ../rules/catalog { Subject }
import ../rules/network { ticks_per_day }
import ./town { Brush, Town }

data Quarter { center: Vec2, taste: Subject }

const quarters = [
  Quarter { center: vec2(60, 330), taste: :poetry },
  Quarter { center: vec2(260, 90), taste: :romance },
  Quarter { center: vec2(330, 500), taste: :romance },
  Quarter { center: vec2(600, 30), taste: :science },
  Quarter { center: vec2(640, 420), taste: :science },
  Quarter { center: vec2(830, 200), taste: :mystery },
  Quarter { center: vec2(1080, 20), taste: :history },
  Quarter { center: vec2(1090, 470), taste: :poetry },
  Quarter { center: vec2(1290, 260), taste: :mystery },
  Quarter { center: vec2(1560, 90), taste: :nature },
  Quarter { center: vec2(1720, 350), taste: :nature },
  Quarter { center: vec2(1520, 520), taste: :cookery },
  Quarter { center: vec2(170, 760), taste: :travel },
  Quarter { center: vec2(420, 1000), taste: :travel },
  Quarter { center: vec2(560, 700), taste: :mystery },
  Quarter { center: vec2(800, 940), taste: :cookery },
  Quarter { center: vec2(820, 560), taste: :cookery },
  Quarter { center: vec2(1080, 780), taste: :history },
  Quarter { center: vec2(1320, 980), taste: :history },
  Quarter { center: vec2(1620, 800), taste: :science },
]

// The borders between quarters wander, and fray from one house to the next.
fn taste_at(at: Vec2) -> Subject {
  wander = vec2(noise(at * 0.007), noise(at * 0.007 + 40)) - 0.5
  fray = vec2(noise(at * 0.4), noise(at * 0.4 + 40)) - 0.5
  nearest = quarters.min_by(quarter => (at + wander * 130 + fray * 70 - quarter.center).length())
  nearest?.taste else panic("there are no quarters")
}

// The fourth van is left for the visitor. The town has run for three days already, so that there
// are people in the streets.
pub fn town() -> Town {
  var town = Town(1, taste_at)
  town.set_round(:austen, [:central, :observatory, :highgate, :wharf])
  town.set_round(:borges, [:larkfield, :foundry, :central])
  town.set_round(:christie, [:old_market, :wharf, :central, :foundry])
  town.paint_commute(Brush { center: vec2(450, 330), radius: 90 }, :central)
  town.paint_commute(Brush { center: vec2(1690, 480), radius: 100 }, :foundry)
  town.paint_commute(Brush { center: vec2(640, 850), radius: 90 }, :central)
  town.run(3 * ticks_per_day)
  town
}
