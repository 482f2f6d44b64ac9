// Whether a flaw may stay in the weld, and if not, why.
import json { Json }
import ./flaw { Flaw, Packed, Pipe }
import ./totals { Cap, Total }
import ./units { Distance, Extent }

// Allows a flaw that's no taller and no longer than this.
pub data Limit { height: Extent, length: Extent }

// Further limits for a flaw that leaves no more than `ligament` of sound metal to a surface.
pub data Surface { ligament: Distance, limits: List<Limit>, totals: List<Total> = [] }

// `limits` apply to every flaw, so that reaching a surface can't excuse one.
pub data Acceptance { limits: List<Limit>, surface: Surface?, totals: List<Total> = [] }

pub Acceptance is Json { null_is_none = false }

// All the totals, in the order that they're named.
pub spec fn Acceptance.stated_caps(self, pipe: Pipe) -> [Cap] {
  opaque

  claim every cap in result { cap.window.lap == pipe.circumference.units }

  @totals.map(total => total.on(pipe, none)) + match @surface {
    some(surface) => surface.totals.map(total => total.on(pipe, surface.ligament))
    none => []
  }
}

pub fn Acceptance.caps(self, pipe: Pipe) -> List<Cap> {
  claim result == @stated_caps(pipe)

  everywhere = @totals.map(total => total.on(pipe, none))
  surface = @surface else return everywhere
  everywhere + surface.totals.map(total => total.on(pipe, surface.ligament))
}

pub type Excess = too_tall(tallest: Extent) | too_long(longest: Extent) | nothing_allowed

// `height` is the one that was judged, which for a surface flaw includes the ligament.
pub data Reason { is_surface: Bool, height: Extent, excess: Excess }

spec fn allows(limits: [Limit], height: Extent, length: Extent) -> Bool {
  any limit in limits { height <= limit.height and length <= limit.length }
}

fn excess(limits: [Limit], height: Extent, length: Extent) -> Excess? {
  claim (result is none) == allows(limits, height, length)

  if limits.any(limit => height <= limit.height and length <= limit.length) { return none }
  tallest = limits.max_by(limit => limit.height) else return :nothing_allowed
  longest = limits.filter(limit => height <= limit.height).max_by(limit => limit.length)
    else return :too_tall(tallest.height)

  :too_long(longest.length)
}

// The flaw's height out to each surface that it's near, or none if it's near neither.
fn Surface.height_of(self, judged: Flaw, pipe: Pipe) -> Extent? {
  require judged.fits(pipe)

  is_near_outside = judged.top <= @ligament
  is_near_inside = pipe.wall - judged.bottom <= @ligament
  if is_near_outside and is_near_inside { return pipe.wall }
  if is_near_outside { return judged.bottom }
  if is_near_inside { return pipe.wall - judged.top }
  none
}

pub spec fn Acceptance.accepts(self, judged: Flaw, pipe: Pipe) -> Bool {
  if not allows(@limits, judged.bottom - judged.top, judged.arc.length) { return false }
  surface = @surface else return true
  if judged.bottom > pipe.wall { return false }

  top: Distance = if judged.top <= surface.ligament { 0 } else { judged.top }
  bottom = if judged.bottom + surface.ligament >= pipe.wall { pipe.wall } else { judged.bottom }
  (top > 0 and bottom < pipe.wall) or allows(surface.limits, bottom - top, judged.arc.length)
}

// The groups that don't fail by their own size.
pub spec fn Acceptance.small_enough(self, boxes: [Packed], pipe: Pipe) -> [Packed] {
  boxes.filter(box => @accepts(box.unpacked(), pipe))
}

// Says whether one of a weld's groups is rejected, by its own size or by a total.
pub spec fn Acceptance.rejects(self, box: Packed, boxes: [Packed], pipe: Pipe) -> Bool {
  not @accepts(box.unpacked(), pipe)
    or any cap in @stated_caps(pipe) { cap.rejects(box, @small_enough(boxes, pipe), pipe) }
}

// Says whether every box is within the limits, and every stretch is within every total's.
pub spec fn Acceptance.is_met(self, boxes: [Packed], pipe: Pipe) -> Bool {
  (every box in boxes { @accepts(box.unpacked(), pipe) })
    and every cap in @stated_caps(pipe) { cap.is_met(boxes, pipe) }
}

pub fn Acceptance.reasons_to_reject(self, judged: Flaw, pipe: Pipe) -> List<Reason> {
  require judged.fits(pipe)

  claim result.is_empty() == @accepts(judged, pipe)

  var reasons = List<Reason>()
  if excess(@limits, judged.height(), judged.arc.length) is some(found) {
    reasons.push(Reason { is_surface: false, height: judged.height(), excess: found })
  }

  if @surface is some(surface)
      and surface.height_of(judged, pipe) is some(height)
      and excess(surface.limits, height, judged.arc.length) is some(found) {
    reasons.push(Reason { is_surface: true, height, excess: found })
  }

  reasons
}

// So merging can't hide a flaw that would be rejected alone, and a rejection still stands whatever
// a missing measurement turns out to be.
pub proof fn growing_never_excuses_a_flaw(rules: Acceptance, small: Flaw, large: Flaw, pipe: Pipe) {
  require small.fits(pipe), large.fits(pipe), large.encloses(small, pipe)

  claim if rules.accepts(large, pipe) { rules.accepts(small, pipe) }
}
