// What has happened on the vine so far.
import ../rules/market { Market }
import ./caterpillars { Caterpillar }
import ./events { Event }
import ./tick { Tick }

pub const samples_kept = 120
const news_ticks = 6 * tick.per_second

// `going_rates` has the mean rate of the feeding caterpillars at each of the last beats.
pub type Chronicle {
  pub readonly wings: Int = 0,
  pub readonly defended: Int = 0,
  pub readonly taken: Int = 0,
  pub readonly going_rates: List<F64> = [],
  pub readonly news: Event? = none,
  news_time: Tick = Tick {},
}

pub fn Chronicle.new() -> Chronicle { Chronicle {} }

pub fn Chronicle.record(edit self, event: Event, now: Tick) {
  (@news, @news_time) = (event, now)
  match event.outcome {
    :opened(wings) => @wings += wings
    :defended(_) => @defended += 1
    :taken(_) => @taken += 1
  }
}

pub fn Chronicle.step(edit self, brood: [Caterpillar], market: Market, now: Tick) {
  if not now.is_turn(0) { return }
  if now.count - @news_time.count > news_ticks { @news = none }

  rates = brood.filter(it => it.stage == :feeding).map(it => Int(market.purses[it.leaf].rate))
  @going_rates.push(F64(rates.sum()) / F64(max(rates.size, 1)))
  if @going_rates.size > samples_kept { _ = @going_rates.remove(0) }
}
