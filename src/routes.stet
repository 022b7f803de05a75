// The ways that freight can travel. These are shipping routes, and not the server's.
import json { Json }

// A name that goes in a path, such as a route's.
pub type Code = Text where is_code(it), "must be 1 to 64 letters, digits, hyphens or underscores"

// Such as the UN/LOCODE CNSHA. Only capitals are allowed, so that a place has one spelling.
pub type Place = Text
  where is_code(it) and it == it.upper_ascii(),
    "must be 1 to 64 capital letters, digits, hyphens or underscores"

fn is_code(text: Str) -> Bool {
  1 <= text.size <= 64
    and text.bytes.all(byte => byte.is_letter() or byte.is_digit() or byte is '-' | '_')
}

pub type Stops = List<Place> where it.size <= 20, "must have at most 20 places"

pub data Lane { origin: Str, destination: Str }

// One way of serving a lane.
pub data Route { origin: Place, via: Stops = [], destination: Place }
pub Route is Json
