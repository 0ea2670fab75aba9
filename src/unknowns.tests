import ./parse { parse }
import ./testing/samples { Sample }

test "every quantity but the reference has an unknown of its own" (sample: Sample) {
  session = parse(sample.text())
  quantities = quantities_in(session)
  expect quantities.filter(quantity => unknown_for(quantity, session) is none)
    == [:weight(session.reference)]
  expect quantities.filter_map(quantity => unknown_for(quantity, session)).sorted()
    == List.filled_by(unknown_count(session), unknown => unknown)
}
