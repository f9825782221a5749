// How long there is until a deadline, such as "in 47 hours".
import locale
import widgets/relative_time { RelativeTime }

// RelativeTime would say "in 1 day" for anything up to 48 hours. Under a day, it gives hours too.
pub view TimeLeft(until: Moment) {
  var now = Clock.now()
  live left = until - @now

  // This wakes just after each whole minute that's left has run out.
  task follow_clock {
    restart on until

    loop {
      @now = Clock.now()
      await sleep(Duration.from_ms((until - @now).ms().floor_mod(1m.ms()) + 1))
    }
  }

  if 24h <= @left < 72h {
    <time datetime="{until}" title={locale.date_time(until)}>
      "in {@left.ms() / 1h.ms()} hours"
    </time>
  } else {
    <RelativeTime at={until}/>
  }
}
