import ../rules/dates { january }
import ../rules/disposal
import ../rules/questions
import ../rules/queue
import ../rules/replies

test "every made-up claimant whose item was found can be led to it by one question" {
  var made = desk(january(8)), solved = List<Text>()
  for case in queue.cases(made) {
    first = case.pairs.first() else continue
    topic = questions.detail_to_ask(first.item, case.loss, [])?.topic else panic("nothing to ask")
    question = questions.draft(topic, made.guarded_items(case.loss)) else panic("no safe wording")
    made.ask(case.loss.id, topic, question)
    made.record_reply(case.loss.id, topic, reply(case.loss, topic) else panic("no reply"))
  }

  for case in queue.cases(made) {
    item = case.pairs.first()?.item else continue
    is_recognized = item.details.any(detail => {
      replies.echo(detail, item, case.loss, queue.reply_about(detail, case.questions) else "")
        .is_strong()
    })

    if is_recognized { solved.push(case.loss.id) }
  }

  // C-103 is trying his luck, C-109's scarf never turned up, and C-111's cap is only a lead.
  expect solved.sorted() == ["C-101", "C-102", "C-104", "C-105", "C-106", "C-107", "C-108", "C-110"]
}

test "the sample has items to dispose of, and one that a late claim keeps" {
  made = desk(january(8))
  expect disposal.list(made, january(8)).size > 10
  expect disposal.holds(made, january(8)).map(hold => hold.item.look.description) == ["Canvas tote"]
}
