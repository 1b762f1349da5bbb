// Shows why a measurement is worth taking, by where each reading would lead.
import ./bench
import ./case { Case }
import ./forecast { Band, Outlook, behind_forecast, forecast }
import ./questions { Question }
import ./shop
import ./words { restriction_note }

fn outlook_label(outlook: Outlook) -> Text {
  match outlook {
    :settled(way) => way.label
    :likely(way) => "{way.label}, perhaps"
    :scrap => "Scrap"
  }
}

table tone(outlook: Outlook) -> Literal {
  :settled(:as_is) or :likely(:as_is) => "as-is"
  :settled(:pair) or :likely(:pair)   => "pair"
  :scrap                              => "scrap"
  _                                   => "rework"
}

pub view ForecastStrip(case: Case, question: Question) {
  live bands = forecast(case, shop.free_spares, question, bench.interview.chosen)
  live blamed = behind_forecast(case, shop.free_spares, question, bench.interview.chosen)

  if @bands.is_empty() { return }
  <div class="forecast">
    <h2>"Where each reading leads"</h2>
    if @bands is [Band { outlook: :likely(_), .. }] {
      <p>"This reading alone won't settle it."</p>
    } else {
      <ol>
        for band in @bands key band.readings.low {
          <li
            class={tone(band.outlook)}
            class.likely={band.outlook is :likely(_)}
            style.flex-grow={band.readings.width() + 1}
          >
            <strong>{outlook_label(band.outlook)}</strong>
            " {band.readings.label()}"
          </li>
        }
      </ol>
    }
    for restriction in @blamed { <p>{restriction_note(case, restriction)}</p> }
  </div>
}
