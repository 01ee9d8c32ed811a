// The scale and the hour marks that a vehicle's day is drawn against.
import ../rules/minutes { hour }

// A stretch of whole hours, in minutes.
pub data Scale { from: Int, to: Int } where from < to

pub fn around(moments: [Int]) -> Scale {
  from = (moments.min() else 0) / hour * hour
  Scale { from, to: max(from, moments.max() else 0) / hour * hour + hour }
}

// How far along a minute is, in percent. One that's off the scale is put at its edge.
pub fn Scale.place(self, minute: Int) -> F64 {
  F64(minute.clamp(@from, @to) - @from) * 100.0 / F64(@to - @from)
}

pub fn Scale.width(self, from: Int, to: Int) -> F64 { @place(to) - @place(from) }

pub view Hours(scale: Scale) {
  step = ((scale.to - scale.from) / hour).ceil_div(9) * hour

  <div class="hours" aria-hidden="true">
    for i in 0..=(scale.to - scale.from) / step {
      minute = scale.from + i * step
      <span style.left="{scale.place(minute)}%">{(minute % minutes.day / hour).zero_pad(2)}</span>
    }
  </div>
}
