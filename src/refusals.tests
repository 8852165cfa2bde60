// A refusal of what was typed mustn't outlast that typing, beside a preview that contradicts it.
import test_tabs { css }
import time
import server/scenarios
import ./main { play }
import ./check_ins
import ./scenes { plan, shared_trip, wait_until }

with scenarios, test_tabs

table Form | buttons: [Str]                      | submit: Str {
  delay    | ["Options for Bus", "Running late"] | "Push back"
  add      | ["Add a check-in"]                  | "Add"
  change   | ["Options for Bus", "Move or edit"] | "Save"
  offer    | ["Offer hours"]                     | "Offer"
}

// `mended` is one more entry, after which the form is accepted.
data Slip { form: Form, typed: List<(Text, Text)>, refusal: Text, mended: (Text, Text) }

fn slips() -> List<Slip> {
  var found: List<Slip> = [
    Slip {
      form: :delay,
      typed: [("Minutes late", "20")],
      refusal: "still be overdue",
      mended: ("Minutes late", "40"),
    },
    Slip {
      form: :delay,
      typed: [("Minutes late", "2880")],
      refusal: "over two years",
      mended: ("Minutes late", "40"),
    },
    Slip {
      form: :offer,
      typed: [("Day", "2027-02-01")],
      refusal: "already passed",
      mended: ("Day", "2027-03-02"),
    },
    Slip {
      form: :offer,
      typed: [("From", "07:00"), ("Until", "08:00")],
      refusal: "already passed",
      mended: ("Until", "12:00"),
    },
  ]

  for form in [Form.add, :change] {
    for (day, refusal, mended) in [
      ("2027-03-01", "already passed", ("Deadline", "12:00")),
      ("2027-03-01", "already passed", ("Day", "2027-03-02")),
      ("2072-03-01", "over two years", ("Day", "2027-03-02")),
    ] {
      typed: List<(Text, Text)> = [("After what?", "Coach"), ("Day", day), ("Deadline", "08:00")]
      found.push(Slip { form, typed, refusal, mended })
    }
  }

  found
}

test "in each form that has a preview, a refusal goes once what it refused is retyped" {
  set_time_limit(2m)
  play(() => {
    (trip, slip) = (shared_trip(), slips()[each(0..10)])
    _ = trip.add(plan("Bus", 1, "09:01"))
    _ = trip.add(check_ins.Plan {
      ..plan("Home", 1, "08:00"),
      date: time.Date.of(2029, 3, 1) else never,
    })

    wait_until(1, "09:31")
    tab = trip.open(if slip.form is :offer { trip.bo } else { trip.ann })
    for button in slip.form.buttons { tab.click(button) }
    for (field, text) in slip.typed { tab.type(field, text) }
    tab.click(slip.form.submit)
    expect tab.has_text(css("dialog"), slip.refusal)
    tab.type(slip.mended.0, slip.mended.1)
    expect not tab.screen().contains(slip.refusal)
    tab.click(slip.form.submit)
    expect tab.count(css("dialog")) == 0
  })
}
