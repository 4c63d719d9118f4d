import ./days { EnteredDay }

test "any plan's steps run in order, from today at the earliest to the day of sending" (
  client: Client,
  today: EnteredDay,
) {
  outlook = outlooks.of(client.bundle, today)
  steps = of(client, outlook, today).steps
  dates = steps.map(step => step.day)
  expect dates == dates.sorted() and dates.all(day => day >= today)
  expect dates.last() == outlook.plan()?.day
  if steps.last() is some(last) { expect last.kind == :send }
}
