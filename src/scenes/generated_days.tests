// Five kinds of generated day, each of which is compared with the slow model.

import random
import server/scenarios
import ../days { Angle, Direction, Length, Name, NearZero, Place, Sight, Step, Units }
import ../main { with_tool }
import ./comparison { check_against_model }

const station = Place {
  east: Length { size: 100 },
  north: Length { size: 200 },
  height: Length { size: 50 },
  instrument: Length { size: 1 },
}

fn setting_up() -> List<Step> {
  [
    :units(Units { is_feet: false, angle: :gon }),
    :move(station),
    :orient(Direction { circle: Angle { size: 10 }, target: :bearing(Angle { size: 30 }) }),
    :pole(Length { size: 2 }),
  ]
}

// There are eight stones round the station. The distances come in steps of 62 mm, so that a repeat
// may be a check shot or not.
fn shot_of(stone: Int, edit rng: random.Rng) -> Step {
  :shoot(Sight {
    name: Name.all[stone % 4],
    circle: Angle { size: stone * 50 },
    zenith: Angle { size: 100 },
    distance: Length { size: 300 + rng.below(4) * 5, unit: :metre_5 },
    pole: none,
  })
}

// Most steps are followed by a shot, so that even a short day shows what its steps did.
test "any day's table, warnings and upload agree with the model" (
  starts_set_up: Bool,
  generated: List<(Step, Sight?)>,
) with scenarios {
  var steps = if starts_set_up { setting_up() } else { List<Step>() }
  for (step, sight) in generated {
    steps.push(step)
    if sight is some(taken) { steps.push(:shoot(taken)) }
  }

  with_tool(() => check_against_model(days.from_steps(steps)))
}

// The numbers jump far more often here, to where they wrap, and with no comment in between.
test "a day whose numbers keep breaking agrees with the model" (
  sight: Sight,
  generated: List<(Step, NearZero?, NearZero?)>,
) with scenarios {
  var steps = setting_up()
  for (step, number, shot_number) in generated {
    if number is some(next) { steps.push(:comment(:to(next))) }
    steps.push(step)
    if shot_number is some(next) { steps.push(:comment(:to(next))) }
    steps.push(:shoot(sight))
  }

  day = days.from_steps(steps).filter(line => line.step is not :comment(_))
  with_tool(() => check_against_model(day))
}

// The days above seldom close a plot.
test "a village of plots agrees with the model" (seed: u64, between: [Step?; 5]) with scenarios {
  var rng = random.new(seed), steps = setting_up()
  for at, afterwards in between {
    steps.push(:begin(Name.all[at % 4]))
    for _ in 0..3 + rng.below(4) {
      stone = rng.below(8)
      steps.push(
        if rng.below(3) == 0 { :use(Name.all[stone % 4]) } else { shot_of(stone, edit rng) }
      )
    }

    steps.push(:close)
    if afterwards is some(step) { steps.push(step) }
  }

  with_tool(() => check_against_model(days.from_steps(steps)))
}

type Stone = Int where 0 <= it < 8
type Pick = Int where 0 <= it < 20
type Fieldwork = begin(Name) | close | shoot(Stone) | use(Name) | void(Pick) | rename(Pick, Name)

// These days have only what decides which numbers a plot has, and a VOID strikes out just one row.
test "plots that lose and regain their numbers agree with the model" (
  seed: u64,
  work: [Fieldwork; 16],
) with scenarios {
  var rng = random.new(seed), steps = setting_up() + [:begin(:seven)]
  for stone in 0..3 { steps.push(shot_of(stone, edit rng)) }
  for item in work {
    steps.push(match item {
      :begin(plot) => :begin(plot)
      :close => :close
      :shoot(stone) => shot_of(stone, edit rng)
      :use(point) => :use(point)
      :void(pick) => :fix(:void, pick, pick)
      :rename(pick, point) => :fix(:rename(point), pick, pick)
    })
  }

  with_tool(() => check_against_model(days.from_steps(steps)))
}

type Heading = Int where 0 <= it < 3
type Sighting = move | orient(Heading) | shoot | use | void(Pick) | fix(Pick, Heading)

fn direction_for(heading: Heading) -> Direction {
  Direction { circle: Angle { size: 10 }, target: :bearing(Angle { size: 30 + heading * 150 }) }
}

// These days have only what decides which REFs are compared, and their REFs often agree.
test "stations with many REFs agree with the model" (seed: u64, work: [Sighting; 16])
    with scenarios {
  var rng = random.new(seed), steps = setting_up() + [:begin(:seven), shot_of(0, edit rng), :close]
  for item in work {
    steps.push(match item {
      :move => :move(station)
      :orient(heading) => :orient(direction_for(heading))
      :shoot => shot_of(rng.below(8), edit rng)
      :use => :use(:seven)
      :void(pick) => :fix(:void, pick, pick)
      :fix(pick, heading) => :fix(:direction(direction_for(heading)), pick, pick)
    })
  }

  with_tool(() => check_against_model(days.from_steps(steps)))
}
