import ../rules/calendar { Day }
import ../rules/people { siblings }

test "each stranger but Vera has two replies of their own, and each sibling a homecoming" {
  calls = [Call { part: :drove }, Call { part: :drove, exchange: :cooked }]
  rung = Day.all.filter(day => day.stranger != :vera)
  replies = rung.flat_map(day => calls.map(call => "{reply(call, day.stranger)}"))
  expect Set.of(replies).size == 10
  for sibling in siblings {
    expect siblings.filter(it => homecoming(sibling).contains(it.called)) == [sibling]
  }
}
