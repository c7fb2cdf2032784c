// The sentences and figures that the page works out.
import ./rules/wind { Wind }

table gust_name(strength: Int) -> Str {
  0..=279   => "Soft gust"
  280..=379 => "Fresh gust"
  else      => "Strong gust"
}

// Tells of the next gust whose strongest part has yet to pass the mushroom.
pub fn forecast(wind: Wind, time: Int) -> Text {
  gust = wind.in_sight(time).first_where(each => each.front(time) < each.length / 2) else {
    return if wind.speed_at(0, time) > wind.breeze { "The gust is passing" } else { "Light breeze" }
  }

  seconds = (gust.arrives_at - time).ceil_div(1_000)
  "{gust_name(gust.strength)} " + (if seconds > 0 { "in {seconds} s" } else { "now" })
}

pub fn meters(millimeters: Int) -> Text {
  centimeters = (millimeters + 5) / 10
  "{centimeters / 100}.{(centimeters % 100).zero_pad(2)} m"
}
