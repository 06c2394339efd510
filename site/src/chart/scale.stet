// A chart's vertical scale.

pub data Scale { low: F64, high: F64 }

// Leaves a margin round the values, so that even a flat line has some height to sit in.
pub fn Scale.around(values: [F64]) -> Scale {
  (least, most) = (values.min() else 0.0, values.max() else 1.0)
  margin = max((most - least) * 0.1, most * 0.01)
  Scale { low: max(0.0, least - margin), high: most + margin }
}

// How far down the chart a value is, from 0 to 100.
pub fn Scale.y(self, value: F64) -> F64 { (@high - value) / (@high - @low) * 100.0 }

// Up to eight round numbers, none of them closer together than `finest`.
pub fn Scale.ticks(self, finest: F64) -> List<F64> {
  step = round_step(max((@high - @low) / 7.0, finest))
  first = (@low / step).ceil()
  List.filled_by(8, i => (first + F64(i)) * step).filter(tick => tick <= @high)
}

fn round_step(at_least: F64) -> F64 {
  power = F64(10).pow(at_least.log10().floor())
  ([1.0, 2.0, 5.0].first_where(it => it * power >= at_least) else 10.0) * power
}

expect Scale { low: 930.0, high: 1170.0 }.ticks(1.0) == [950.0, 1000.0, 1050.0, 1100.0, 1150.0]
expect Scale.around([1000.0]).y(1000.0) == 50.0
