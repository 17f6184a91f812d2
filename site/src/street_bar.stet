// The line above each of a street's screens, with its name and the way to the others.
import icons { Icon }
import ../../src/account

pub type Screen = summary | log | plan | manholes | form

pub view StreetBar(id: Str, name: Str, current: Screen) {
  live is_supervisor = Server.account.is_supervisor()

  <nav class="street-bar" aria-label={name}>
    <strong>{name}</strong>
    <a href="/streets/{id}" aria-current={if current is :summary { "page" }}>
      "Summary"
    </a>
    <a href="/streets/{id}/runs" aria-current={if current is :log { "page" }}>
      "Run log"
    </a>
    if @is_supervisor == true {
      <a href="/streets/{id}/edit" aria-current={if current is :plan { "page" }}>
        "Edit street"
      </a>
      <a href="/streets/{id}/manholes" aria-current={if current is :manholes { "page" }}>
        "Manholes"
      </a>
    }
    if current is not :form {
      <a class="button primary" href="/streets/{id}/new-run">
        <Icon name={icons.plus}/>"Log a run"
      </a>
    }
  </nav>
}
