// How the net is made: its panels, cut into short links that are joined end to end.
import json { Json }
import ./strip { Strip }

const longest_link_m = 10.0
const newtons_per_gram = 0.00981

// The force of 1 m/s on a square metre of twine: half the water's density, times 1.2 for a
// cylinder.
const twine_drag = 600.0

pub type Metres = F64 where 0.1 <= it <= 10_000.0, "must be from 0.1 to 10000"
pub type Millimetres = F64 where 0.01 <= it <= 10_000.0, "must be from 0.01 to 10000"
pub type Grams = F64 where 0.1 <= it <= 1e6, "must be from 0.1 to 1000000"
pub type Count = Int where 1 <= it <= 1_000_000

pub data Panel {
  length_m: Metres,
  depth_m: Metres,
  floats: Count,
  float_lift_g: Grams,  // what one float can hold up
  weights: Count,
  weight_g: Grams,  // what one weight weighs under water
}

// The mesh is measured stretched, so each of its bars is half of that.
pub data Design { mesh_mm: Millimetres, twine_mm: Millimetres, panels: List<Panel> }
  where panels.size >= 1, "needs at least one panel"

pub Panel is Json
pub Design is Json

// `panel` is the index of the panel that the link is part of.
pub data Link { panel: Size, length_m: F64, strip: Strip }

// Whether the links run through this many panels from the first on, with none skipped or revisited.
pub spec fn runs_through(links: [Link], panel_count: Int) -> Bool {
  links.size >= 1
    and links[0].panel == 0
    and links[links.size - 1].panel == panel_count - 1
    and every i in 1..links.size { 0 <= links[i].panel - links[i - 1].panel <= 1 }
}

pub type Rig { pub readonly panels: List<Panel>, pub readonly links: List<Link> }
  claim runs_through(@links, @panels.size)

// Whether each link has its own panel's mesh, floats and weights, and an equal part of its length.
pub spec fn is_cut_from(links: [Link], design: Design) -> Bool {
  every link in links {
    design.panels.get(link.panel) is some(panel)
      and identical(link.strip, design.strip_of(panel))
      and identical(
        link.length_m,
        panel.length_m / F64(links.count(other => other.panel == link.panel)),
      )
  }
}

pub fn Rig.new(design: Design) -> Rig {
  claim identical(result.panels, design.panels)
  claim is_cut_from(result.links, design)

  var links = List<Link>()
  for index, panel in design.panels {
    invariant if index == 0 { links.size == 0 } else { runs_through(links, index) }
    invariant every link in links { link.panel < index }
    invariant is_cut_from(links, design)

    count = (panel.length_m / longest_link_m).ceil().to_int(1, 1000)
      else panic("a panel's length is in range")
    strip = design.strip_of(panel)
    links.grow_by(count, Link { panel: index, length_m: panel.length_m / F64(count), strip })
  }

  Rig { panels: design.panels, links }
}

pub fn Design.strip_of(self, panel: Panel) -> Strip {
  Strip {
    depth_m: panel.depth_m,
    lift: F64(panel.floats) * panel.float_lift_g * newtons_per_gram / panel.length_m,
    weight: F64(panel.weights) * panel.weight_g * newtons_per_gram / panel.length_m,
    drag: twine_drag * panel.depth_m * 4.0 * @twine_mm / @mesh_mm,
  }
}

pub fn Rig.length_m(self) -> F64 { @panels.sum(panel => panel.length_m) }

// The length of net that a joint carries, which is half of the link on each side, and what that
// net is like on average. Link i joins joints i and i + 1.
pub fn Rig.share_of(self, joint: Size) -> (F64, Strip) {
  if joint == 0 { return (@links[0].length_m / 2.0, @links[0].strip) }
  before = @links[joint - 1]
  after = @links.get(joint) else return (before.length_m / 2.0, before.strip)
  both = before.length_m + after.length_m
  (both / 2.0, (before.strip * before.length_m + after.strip * after.length_m) / both)
}
