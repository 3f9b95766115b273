// A boiler trips, is reset under a bypass, and trips again when the bypass runs out.
import interlock { Bypass, Intersection, Panel }

fn at(seconds: Int) -> Moment { Moment.epoch() + seconds * 1s }

fn boiler() -> Panel {
  Panel.new(
    inputs: ["high pressure", "low water", "flame out", "door open"],
    effects: ["burner trip", "close gas valve", "horn"],
    intersections: [
      Intersection { cause: "high pressure", effect: "burner trip", mark: :latched },
      Intersection { cause: "low water", effect: "burner trip", mark: :latched },
      Intersection { cause: "door open", effect: "burner trip", mark: :blocks_reset },
      Intersection { cause: "burner trip", effect: "close gas valve", mark: :immediate },
      Intersection { cause: "flame out", effect: "close gas valve", mark: :delayed(2s) },
      Intersection { cause: "burner trip", effect: "horn", mark: :delayed(10s) },
    ],
    start: at(0),
  )
}

fn report(panel: Panel, news: Str) {
  effects = panel.in_force()
  shown = if effects.is_empty() { "nothing" } else { effects.join(", ") }
  Console.print("{panel.now() - at(0)}: {news}. In force: {shown}")
}

fn request_reset(edit panel: Panel, now: Moment) {
  match panel.reset(now, "burner trip") {
    :released => report(panel, "reset")
    :not_latched => report(panel, "nothing to reset")
    :blocked(hold) => report(panel, "reset blocked by {hold.inputs_to_clear.join(" and ")}")
  }
}

fn main() {
  var panel = boiler()
  panel.set(at(5), "high pressure", true)
  panel.set(at(5), "low water", true)
  report(panel, "high pressure and low water")

  panel.set(at(20), "high pressure", false)
  panel.set(at(25), "door open", true)
  request_reset(edit panel, at(30))

  panel.set(at(35), "door open", false)
  refill = Bypass { name: "refill", intersections: [("low water", "burner trip")], until: at(100) }
  panel.bypass(at(40), refill)
  request_reset(edit panel, at(45))

  // A live program would sleep until the deadline, or until its next change if that's sooner.
  while panel.next_deadline() is some(deadline) {
    panel.advance(deadline)
    report(panel, "time passes")
  }

  for episode in panel.episodes() {
    first = episode.first_causes.join(" and ")
    Console.print("{episode.effect} came on at {episode.started - at(0)}, by {first}")
  }
}
