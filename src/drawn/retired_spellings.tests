// Draws deals, strikes and respellings among a few spellings, to see which are retired.
import random { Rng }
import server/scenarios
import ../commands/steward { falaj, refusal_of, with_no_register }

const spellings: List<Text> = ["Ahmed", "Ahmad", "Hamad", "Hamed"]

data Respelled { from: Text, to: Text, correction: Int }

// Each entry has a founder of its own, who gives water to one of the spellings.
data Village {
  receivers: List<Text?> = [],
  respellings: List<Respelled> = [],
  corrections: Int = 0,
}

// A spelling is refused if the latest respelling to mention it took it away.
fn Village.complaint(self, name: Text) -> Text? {
  latest = try @respellings.last_where(each => each.from == name or each.to == name)
  if latest.to == name { return none }
  "\"{name}\" was respelled as \"{latest.to}\" (correction {latest.correction})."
}

fn draw_command(edit rng: Rng, at: Int, receiver: Str) -> Text {
  terms = "--from F{at} --on 2027-02-01"
  match rng.below(3) {
    0 => "sell {8 * at}..{8 * at + 1} {terms} --to {receiver}"
    1 => "lease {8 * at}..{8 * at + 1} {terms} --to {receiver} --through 2027-03-01"
    else => "inherit {terms} Badr=1/2 {receiver}=1/2"
  }
}

// Returns false if the deal is rightly refused.
fn Village.try_deal(self, command: Str, name: Text) -> Bool {
  complaint = @complaint(name) else {
    _ = falaj(command)
    return true
  }

  expect refusal_of(command) == complaint
  false
}

fn Village.step(edit self, edit rng: Rng) {
  name = copy spellings[rng.below(spellings.size)]
  at = rng.below(@receivers.size + 2)
  was = @receivers.get(at) else {
    if @try_deal(draw_command(edit rng, @receivers.size, name), name) { @receivers.push(name) }
    return
  }

  from = was else return
  if from == name { return }
  match rng.below(4) {
    0 => {
      _ = falaj("strike {at + 1} --why slip")
      @receivers[at] = none
    }
    1 => {
      command = "{draw_command(edit rng, at, name)} --corrects {at + 1} --why slip"
      if not @try_deal(command, name) { return }
      @receivers[at] = name
    }
    else => {
      _ = falaj(
        "respell {from} {name} --why slip {if @receivers.has(name) { "--join" } else { "" }}"
      )
      @receivers = @receivers.map(each => if each == from { some(name) } else { each })
      @respellings.push(Respelled { from, to: name, correction: @corrections + 1 })
    }
  }

  @corrections += 1
}

test "a deal is refused exactly when it has a spelling that respell took away" (seed: u64)
    with scenarios {
  set_time_limit(120s)
  with_no_register(() => {
    _ = falaj("open --on 2027-01-01 {List.filled_by(48, at => "F{at}=8").join(" ")}")
    var rng = random.new(seed), village = Village {}
    for _ in 0..30 { village.step(edit rng) }
  })
}
