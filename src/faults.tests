test "a spell ends as soon as a fault begins or ends" {
  rain = Fault { trouble: :weather(30), start: 10, end: 30 }
  outage = Fault { trouble: :equipment, start: 5, end: 20 }
  expect [0, 5, 10, 20, 30].map(start => spell_from([rain, outage], start, 40)) == [
    Spell { met: [], end: 5 },
    Spell { met: [outage], end: 10 },
    Spell { met: [rain, outage], end: 20 },
    Spell { met: [rain], end: 30 },
    Spell { met: [], end: 40 },
  ]
}
