// These tests follow Eve's watch. She's second in line, so she waits 12 ticks and then 6 more.
import ./people { ann, bo, cy, dee, eve, flo }

// Sounds an alarm at every tick, and returns how many passed before Eve took over, if she did.
fn Watch.sound_alarms(edit self, news: News, ticks: Int = 100) -> Int? {
  for tick in 0..ticks {
    if @answer_alarm(eve, :idle, news) { return tick }
    @tick()
  }

  none
}

// Eve has three ticks left to wait.
fn nearly_due(successors: [DeviceId]) -> (Watch, News) {
  var watch = Watch(), news = News.opening(dee, [ann, bo])
  for dealer in successors {
    next = News { ..news, term: Term { number: news.term.number + 1, dealer } }
    watch.follow(eve, news, next)
    news = next
  }

  expect watch.sound_alarms(news, ticks: 15) is none
  (watch, news)
}

const rivals: List<DeviceId> = [cy, flo, cy]

test "hearing the dealer starts both waits again, unless the device is passed over" {
  is_passed_over = each(false, true)
  var (watch, news) = nearly_due(if is_passed_over { rivals[..] } else { [] })
  watch.hear(Message { from: news.term.dealer, news, body: :beat }, news)
  expect watch.sound_alarms(news) == if is_passed_over { 3 } else { 18 }
}

test "a discard sends a device back to its place in line only if it was passed over" {
  is_passed_over = each(false, true)
  var (watch, news) = nearly_due(if is_passed_over { rivals[..] } else { [] })
  var next = copy news
  next.table.play(0, has_won: false)
  watch.follow(eve, news, next)
  expect watch.sound_alarms(next) == if is_passed_over { 6 } else { 3 }
}
