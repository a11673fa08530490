// Phrases for hangers and garments that several pages share.
import ./garment { Flaw, Garment, Needs }
import ./hanger { Hanger }
import ./prose
import ./shape { Shape }

pub fn name_list(members: [Hanger]) -> Text { prose.list(members.map(member => "{member.name()}")) }

pub fn garment_list(items: [Garment]) -> Text { prose.list(items.map(item => "{item.name}")) }

pub fn tell_shape(build: Shape) -> Text {
  "width {build.width}, stiffness {build.stiffness}, hook {build.hook}"
}

pub fn tell_needs(needs: Needs) -> Text {
  "width {needs.narrowest}-{needs.widest}, stiffness {needs.stiffness} and hook {needs.hook}"
}

pub table tell_flaw(flaw: Flaw) -> Str {
  :too_wide      => "too wide"
  :too_narrow    => "too narrow"
  :too_limp      => "too limp"
  :hook_too_open => "too open in the hook"
}
