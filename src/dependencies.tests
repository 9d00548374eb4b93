import ./billing { Renewal }

fn node(number: Int) -> Service { Service { kind: :mailbox, name: "{number}" } }

fn threat(number: Int, day: Day) -> Threat {
  renewal = Renewal { number: 0, charged: day, due: day, stops: day }
  Threat { service: node(number), lapse: Lapse { renewal, cause: :not_automatic } }
}

// Each link is a service and one that it needs.
fn linked(links: [(Int, Int)]) -> Dependencies {
  var dependencies = Dependencies.new()
  for (service, needed) in links { dependencies.add(node(service), needs: node(needed)) }
  dependencies
}

test "a service stops with the first of the things it needs, however far away" {
  stops = linked([(3, 2), (2, 1), (3, 0)]).stops([threat(0, 50), threat(2, 90), threat(1, 20)])
  expect stops[node(3)] == Stop { threat: threat(1, 20), chain: [node(1), node(2), node(3)] }
  expect stops[node(2)].day() == 20 and stops[node(0)].day() == 50
}

test "a lapse doesn't spread to what the service needs" {
  expect linked([(1, 0)]).stops([threat(1, 5)]).keys() == [node(1)]
}

test "a cycle stops as a whole" {
  stops = linked([(0, 1), (1, 0), (1, 1)]).stops([threat(0, 9), threat(1, 7)])
  expect stops[node(0)].day() == 7 and stops[node(1)].day() == 7
}

type Few = Int where 0 <= it <= 5

test "agrees with switching things off day by day" (
  links: List<(Few, Few)>,
  ends: List<(Few, Few)>,
) {
  var stopped_on = Map<Int, Int>()
  for today in 0..=5 {
    for _ in 0..=5 {
      for number in 0..=5 {
        is_down = ends.any(end => end.0 == number and end.1 == today)
          or links.any(link => link.0 == number and stopped_on.has(link.1))
        if is_down and not stopped_on.has(number) { stopped_on[number] = today }
      }
    }
  }

  dependencies = linked(links.map(link => (Int(link.0), Int(link.1))))
  stops = dependencies.stops(ends.map(end => threat(end.0, end.1)))
  for number in 0..=5 {
    expect stops.get(node(number))?.day() == stopped_on.get(number)
  }
}
