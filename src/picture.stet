// A drawing of a restorer's frame, seen from the front.
import markup
import math { tau }
import server/http { Request, Response, SignedIn }
import server/page
import server/verbs { Verbs }
import ./frame { Gear, Mount, Point }
import ./rate { Rate }
import ./sky { Dial }
import ./state { database, Home, State }
import ./works { Works }

pub fn add_routes(edit router: http.Router<Text>) { router.read("GET /tower/picture", show) }

fn show(caller: SignedIn<Text>, request: Request) -> Response {
  database.read(request, state => page_for(state, caller.id))
}

pub fn page_for(state: State, restorer: Str) -> Response {
  home = state.home(restorer)
  page.html(200, draw(home, state.mounts(home.tower.town, restorer), state.clock(home)))
}

// Brass, copper and steel, for the three layers from back to front.
const metals: List<Text> = ["#d9b44a", "#cf7f4f", "#9fb7c9"]

fn draw(home: Home, mounts: [Mount], clock: Works) -> Html {
  arbors = home.tower.arbors
  wheels =
    mounts.sorted_by(mount => mount.layer).map(mount => wheel(mount, clock.rate_at(mount.at)))
  labels = Dial.all.map(dial => label(arbors.of_dial(dial), dial.name))
  status: Html = if clock is :jammed(a, b) {
    " Jammed between ({a.x}, {a.y}) and ({b.x}, {b.y})!"
  } else {
    ""
  }

  """
    <!doctype html><meta charset="utf-8"><title>{home.tower.name}</title>
    <h1>{home.tower.name}</h1>
    <p>Day {home.town.day} in {home.town.name}. Layer 1 is brass, 2 is copper and 3 is steel.{status}</p>
    <svg viewBox="0 0 {frame.width} {frame.height}" width="{frame.width}" font-family="serif" text-anchor="middle">
    <rect width="{frame.width}" height="{frame.height}" fill="#1f1b18" stroke="#6b4a2b" stroke-width="8"/>
    {wheels}{label(arbors.drive, "drive")}{labels}
    </svg>
    """
}

fn wheel(mount: Mount, rate: Rate) -> Html {
  metal = metals[mount.layer - 1]
  rim = mount.gear.radius() - mount.gear.pitch.height

  // A pinion has no room for its count, which goes above it.
  count_y = if rim < 40 { -mount.gear.outer_radius() - 4 } else { 18 - rim }
  spokes = "M{-rim} 0H{rim}M0 {-rim}V{rim}"
  """
    <g transform="translate({mount.at.x} {mount.at.y})" stroke="{metal}" fill="{metal}">
    <polygon points="{outline(mount.gear)}" fill-opacity="0.2" stroke-width="1.5"/>
    <path d="{spokes}" stroke-width="3" stroke-opacity="0.4"/>
    <circle r="{frame.shaft_radius}"/>
    <text y="{count_y}" font-size="16" stroke="none">{mount.gear.teeth}{arrow(rate)}</text></g>
    """
}

// Four corners for each tooth: two at its root, and two at its tip.
fn outline(gear: Gear) -> Text {
  corners = List.filled_by(4 * gear.teeth, corner => {
    radius =
      F64(if corner % 4 < 2 { gear.outer_radius() } else { gear.radius() - gear.pitch.height })
    angle = tau * F64(corner) / F64(4 * gear.teeth)
    "{(radius * angle.cos()).to_fixed(1)},{(radius * angle.sin()).to_fixed(1)}"
  })

  corners.join(" ")
}

fn arrow(rate: Rate) -> Str {
  if rate.is_still() { "" } else if rate.turns.negative { " ↺" } else { " ↻" }
}

fn label(at: Point, name: Str) -> Html {
  """
    <circle cx="{at.x}" cy="{at.y}" r="7" fill="#fff8e7"/>
    <text x="{at.x}" y="{at.y + 30}" font-size="22" fill="#fff8e7">{name}</text>
    """
}
