// Compares a lone peer's replies with those of a slow model of planning, which shares no code with
// it.
import ./node { Node }
import ./control

type NearBar = Int where 1 <= it <= 8
type Choice = Int where 0 <= it <= 2
type Quarters = Int where 1 <= it <= 6   // of a second
type Latency = Int where 0 <= it <= 500  // milliseconds

// With these values, each bar lasts a whole number of quarter seconds.
table Kind | opening: Int | values: [Int; 3] | decimals: Str {
  tempo    | 120          | [60, 120, 240]   | ".000"
  meter    | 4            | [1, 4, 7]        | ""
}

type Step =
  | plain(Kind, Choice)
  | plan(Kind, Choice, NearBar)
  | cancel(Kind, NearBar)
  | wait(Quarters)

data Entry { value: Int, is_plain: Bool }
data Model { entries: Map<(Int, Kind), Entry> = Map(), ms: Int = 0, latency: Latency }

fn Model.value(self, bar: Int, kind: Kind) -> Int {
  if bar == 0 { return kind.opening }
  @entries.get((bar, kind))?.value else @value(bar - 1, kind)
}

// The first bar that the peer reaches at this time or later.
fn Model.first_bar_from(self, ms: Int) -> Int {
  var bar = 1, start = -@latency
  while start < ms {
    start += 60_000 * @value(bar, :meter) / @value(bar, :tempo)
    bar += 1
  }

  bar
}

// A cancellation has no value. Returns the reply, without any explanation.
fn Model.propose(edit self, kind: Kind, value: Int?, named: Int?) -> Text {
  earliest = @first_bar_from(@ms + 1000)
  var bar = named else earliest
  for (other, _), entry in @entries {
    if named is none and entry.is_plain { bar = max(bar, other) }
  }

  if bar < earliest { return "refused too_soon earliest={earliest}" }
  if value is some(chosen) {
    @entries[(bar, kind)] = Entry { value: chosen, is_plain: named is none }
  } else if @entries.swap_remove((bar, kind)) is none {
    return "refused no_change"
  }

  "ok bar={bar}"
}

fn Model.plan(self, first: Int) -> Text {
  var line = "changes"
  for bar in first..=(@entries.map((slot, _) => slot.0).max() else 0) {
    for kind in Kind.all {
      entry = @entries.get((bar, kind)) else continue
      line.add(" {bar}:{kind.name}={entry.value}{kind.decimals}")
    }
  }

  line
}

// Returns the reply at this many milliseconds after the start, without any explanation.
fn ask(edit node: Node, ms: Int, line: Str) -> Text {
  command = control.parse(line) else panic("that's not a command")
  reply = node.obey(command, (2000 + ms) * 1000, Moment.from_ms(ms)).0.line()
  if not reply.starts_with("refused ") { return reply.trim_end() }
  last = reply.words().last() else panic("it has words")
  if last.contains("=") { "{reply.cut(':').0} {last}" } else { reply.cut(':').0 }
}

test "a peer plans, cancels and looks ahead as the model does" (
  steps: [Step; 40],
  latency: Latency?,
) {
  var node = Node.new(1, 0), model = Model { latency: latency else 0 }
  if latency is some(ms) {
    expect ask(edit node, 0, "latency {ms}") == "ok latency={ms}"
  }

  expect ask(edit node, 0, "start 120 4") == "ok bar=1"
  for step in steps {
    match step {
      :plain(kind, choice) => {
        reply = ask(edit node, model.ms, "{kind.name} {kind.values[choice]}")
        expect reply == model.propose(kind, kind.values[choice], none)
      }
      :plan(kind, choice, bar) => {
        reply = ask(edit node, model.ms, "{kind.name} {kind.values[choice]} at {bar}")
        expect reply == model.propose(kind, kind.values[choice], bar)
      }
      :cancel(kind, bar) => {
        reply = ask(edit node, model.ms, "cancel {kind.name} at {bar}")
        expect reply == model.propose(kind, none, bar)
      }
      :wait(quarters) => model.ms += 250 * quarters
    }

    next = model.first_bar_from(model.ms + 1)
    expect ask(edit node, model.ms, "plan") == model.plan(next)
    expect ask(edit node, model.ms, "plan 1") == model.plan(1)
    position = ask(edit node, model.ms, "where")
    expect position.starts_with("position bar={next - 1} ")
    expect position.contains(
      " meter={model.value(next - 1, :meter)} tempo={model.value(next - 1, :tempo)}.000 "
    )
    expect position.ends_with(
      " next_meter={model.value(next, :meter)} next_tempo={model.value(next, :tempo)}.000"
    )
  }
}
