// The words of a caption, in each language. The desk's report and the maps are always in English.
import ./countdown { Countdown }
import ./scale { Class }

pub table Language | alert: Str         | new_mark: Str | ended: Str            | canceled: Str {
  en               | "earthquake alert" | "NEW "        | "the alert has ended" | "the alert is canceled"
  ja               | "緊急地震速報"     | "新 "         | "速報は終了しました"  | "速報は取り消されました"
}

// Follows the heading when regions are left out.
pub fn Language.count(self, shown: Size, listed: Size) -> Text {
  match self {
    :en => " ({shown} of {listed} regions)"
    :ja => "（{listed}地域中{shown}）"
  }
}

pub fn Language.intensity(self, class: Class) -> Str {
  match self {
    :en => class.label
    :ja => class.japanese
  }
}

pub fn Language.time_left(self, left: Countdown) -> Text {
  match (self, left) {
    (:en, _) => left.text()
    (:ja, :seconds(n)) => "あと{n}秒"
    (:ja, :arrived) => "到達"
  }
}

expect Class.all.map(class => "{Language.ja.intensity(class)}").join(" ")
  == "震度0 震度1 震度2 震度3 震度4 震度5弱 震度5強 震度6弱 震度6強 震度7"
