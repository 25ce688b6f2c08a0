import ./faults { Setback }
import ./timetable { Contact }

fn one_contact() -> Timetable {
  Timetable.new(2, [Contact { ends: (0, 1), start: 10, length: 8 }])
}

test "with no faults, a transmission is carried at once, but only during a contact" {
  var radio = Radio.new(Faults {}, random.new(1))
  expect [9, 10, 17, 18][..].map(now => radio.carry(one_contact(), 0, 1, now))
    == [:out_of_contact, :carried(0, none), :carried(0, none), :out_of_contact]
}

test "a contact that's cut ends early for both nodes, and stays ended" (seed: u16) {
  var radio = Radio.new(Faults { cuts: 1.0 }, random.new(seed)), is_over = false
  for now in 10..18 {
    fate = radio.carry(one_contact(), 0, 1, now)
    expect radio.carry(one_contact(), 1, 0, now) == fate
    if is_over { expect fate == :out_of_contact }
    is_over = fate == :out_of_contact
  }

  expect is_over
}

test "each fault happens about as often as was asked, and no later" {
  delays = Setback { chance: 0.5, longest: 3 }
  repeats = Setback { chance: 0.1, longest: 7 }
  var radio = Radio.new(Faults { loss: 0.2, delays, repeats }, random.new(1))
  timetable = one_contact()
  for _ in 0..10_000 {
    if radio.carry(timetable, 0, 1, 10) is :carried(delay, repeat_after) {
      expect 0 <= delay <= 3 and 1 <= (repeat_after else 1) <= 7
    }
  }

  tally = radio.tally
  expect 1850 < tally.lost < 2150 and 3800 < tally.delayed < 4200 and 700 < tally.repeated < 900
}
