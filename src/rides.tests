import server/scenarios
import ./main { play }
import ./office { Office, open_office }
import ./samples { february, march }

test "a day can be ticked from today to a year ahead, until you're on one of its trips"
    with scenarios {
  play(() => {
    Office { ann, bo, .. } = open_office()
    expect ann.ticks(february(28)) fails e and e.message == "That day has already passed."
    ann.ticks(march(1))
    ann.ticks(Date.of(2028, 3, 1) else never)
    expect ann.ticks(Date.of(2028, 3, 2) else never) fails e
      and e.message == "Days can be ticked up to a year ahead."

    bo.drove(march(1), [ann])
    expect ann.ticks(march(1), :not_riding) fails e
      and e.message == "Your trip that day has already been recorded."
  })
}
