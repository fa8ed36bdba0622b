import ../rules/people { siblings }
import ../rules/week { Day }

test "each stranger has two replies of their own, and each sibling a homecoming" {
  calls = [Call { part: :drove }, Call { part: :drove, exchange: :cooked }]
  replies = Day.all.flat_map(day => calls.map(call => "{reply(call, day.stranger)}"))
  expect Set.of(replies).size == 12
  for sibling in siblings {
    expect siblings.filter(it => homecoming(sibling).contains(it.called)) == [sibling]
  }
}
