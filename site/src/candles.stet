// A candle for each riddle. It glows while a team is at work on it, and is lit once it's solved.
import ../../src/board { Candle }

pub view Candles(candles: List<Candle>) {
  live lit_count = candles.count(candle => candle.stage == :solved)

  if not candles.is_empty() {
    <div class="candles" class.many={candles.size > 30} aria-hidden="true">
      for candle in candles { <span class="candle {candle.stage.name}"></span> }
    </div>
    <p class="tally">"{@lit_count} of {candles.size.with_noun("memory", "memories")} opened"</p>
  }
}
