// Draws histories, and compares all that the commands say of them with the box of deeds.
import json
import random { Rng }
import server/scenarios { write_file }
import ../commands/steward { refusal_of, with_no_register }
import ../deed_box { Span }
import ../entry { Entry }
import ../helpers { nth_day, shares_of }
import ../register { Opening, Register }
import ../wording
import ./comparing { check_every_day, check_reports, printed }
import ./drawing { draw_bereaved_village, draw_deal }
import ./expected { box_on, deal_days, founders, receipt, refusal }

// Returns the entries that were accepted.
fn record_deals(edit rng: Rng, count: Int) -> List<Entry?> {
  _ = printed("open --on {nth_day(0)} {founders}")
  var entries = List<Entry?>()
  for _ in 0..count {
    (deal, command) = draw_deal(edit rng, entries)
    if refusal(entries + [some(deal)]) is some(why) {
      expect refusal_of(command) == why
    } else {
      entries.push(deal)
      expect printed(command) == receipt(entries)
    }
  }

  entries
}

test "every refusal, turn and trace is the one that the deeds give" (seed: u64) with scenarios {
  set_time_limit(120s)
  with_no_register(() => {
    var rng = random.new(seed)
    entries = record_deals(edit rng, 24)
    check_reports(edit rng, entries)
  })
}

// This leaves out the commands, so it can try enough histories to meet the rare refusals.
test "every kind of refusal is drawn, and is explained as the deeds explain it" {
  set_time_limit(120s)
  var reasons = List<Text>()
  for seed in 0..150 {
    var rng = random.new(u64(seed))
    var history = Register.open(Opening { founders: shares_of(founders), first_day: nth_day(0) })
    for _ in 0..16 {
      (deal, _) = draw_deal(edit rng, history.entries)
      expected = refusal(history.entries + [some(deal)])
      _ = history.record(deal) catch refused {
        expect expected == wording.history_refusal(refused)
        reasons.push(wording.history_refusal(refused))
        continue
      }

      expect expected is none
    }
  }

  for obstacle in ["belong to", "are leased to", "has already died", "owns no water"] {
    expect reasons.any(why => why.contains(obstacle) and why.starts_with("on "))
    expect reasons.any(why => why.contains(obstacle) and why.starts_with("it would undermine"))
  }
}

test "whatever moves between heirs is told, as the deeds tell it" with scenarios {
  set_time_limit(120s)
  with_no_register(() => {
    var receipts = List<List<Text>>()
    for seed in 0..120 {
      var rng = random.new(u64(seed))
      var history = draw_bereaved_village(edit rng)
      for _ in 0..20 {
        (deal, command) = draw_deal(edit rng, history.entries)
        write_file("falaj.json", json.encode(history))
        _ = history.record(deal) catch _ { continue }
        expected = receipt(history.entries)
        expect printed(command) == expected
        receipts.push(expected)
      }
    }

    // A sale and an inheritance have each moved the water of several inheritances at once.
    for kind in ["sells athars", "the water of"] {
      expect receipts.any(lines => {
        lines[0].contains(kind) and Set.of(lines[1..].map(line => "{line.cut(',').0}")).size > 1
      })
    }
  })
}

// Few drawn tenants die before their lease ends, so this draws many, and looks at those that do.
test "a tenant's death is told on just the days that the deeds tell it" with scenarios {
  set_time_limit(120s)
  with_no_register(() => {
    var deaths = 0
    for seed in 0..60 {
      var rng = random.new(u64(seed))
      var history = draw_bereaved_village(edit rng)
      for _ in 0..12 {
        _ = history.record(draw_deal(edit rng, history.entries).0) catch _ {}
      }

      write_file("falaj.json", json.encode(history))
      for (deceased, number) in box_on(history.entries, deal_days).deaths {
        date = history.entry(number).date()
        for deal in history.entries {
          if deal is :lease(lease) and lease.tenant == deceased and date <= lease.last_day {
            leased_span = Span { start: lease.stretch.start, end: lease.stretch.end }
            check_every_day(history.entries, leased_span)
            deaths += 1
          }
        }
      }
    }

    expect deaths >= 10
  })
}
