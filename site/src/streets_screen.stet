// Every street.
import ../../src/streets
import ./layout { Paper }

view StreetsScreen() at "/streets" in Paper {
  live listed = await Server.streets.list()

  <title>"All streets"</title>
  <h1>"All streets"</h1>
  if @listed.is_empty() { <p class="empty">"There are no streets yet."</p> }
  for street in @listed { <a href="/streets/{street.id}">{street.name}</a> }
}
