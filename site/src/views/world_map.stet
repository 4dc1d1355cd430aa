// Day and night over the world, with the tickets that are waiting in each city.
import ../globe
import ../rules/cities { City }
import ../rules/hub { Hub }
import ../rules/team { Agent }
import ../session
import ../words

pub view WorldMap() {
  <section class="map" aria-label="Tickets waiting around the world">
    <div class="frame" style.aspect-ratio="{globe.width} / {globe.height}">
      <svg viewBox="0 0 {globe.width} {globe.height}" aria-hidden="true">
        <path class="night" d={globe.night(session.now)}/>
        <path class="land" d={globe.land}/>
        for agent in Agent.all key agent { <Route hub={session.hub} agent={agent}/> }
      </svg>
      <Place at={globe.lisbon} class="hub" class.closed={not session.rota.is_open(session.now)}>
        <span class="dot"></span>
        <b>"Lisbon"</b>
      </Place>
      for city in City.all key city { <CityMarker hub={session.hub} city={city}/> }
    </div>
    <p>"Numbers are tickets waiting. Lines are answers being written."</p>
  </section>
}

view Route(hub: Hub, agent: Agent) {
  id = hub.desk_of(agent) else return

  <path class="route" d={globe.route_to(hub.tickets[id].request.customer.city)}/>
}

view CityMarker(hub: Hub, city: City) {
  live waiting =
    hub.tickets.count(ticket => ticket.stage is :queued and ticket.request.customer.city == city)

  <Place at={globe.place_of(city)} class="city" data-city={city}>
    <span class="dot" class.has-waiting={@waiting > 0}>
      if @waiting > 0 { {@waiting} }
    </span>
    <b>{city.label}</b>
    <small>{words.time_in(city, hub.now)}</small>
  </Place>
}

view Place(at: globe.Point, children: view(), ...div) {
  <div
    class="place"
    style.left="{100.0 * at.x / globe.width}%"
    style.top="{100.0 * at.y / globe.height}%"
    ...
  >
    children()
  </div>
}
