// A command passes its options to the review port in the same words as the command line has.
import cli
import ./site_zone { SiteZone }

// The options of `inverters`, `history` and `traps`. A report has its own field for --zone, since
// a field's comment is its help, and there the zone also says how FROM and TO are read.
pub data ListingOptions {
  zone: SiteZone?,  // show times by this zone's clock, such as Europe/Berlin, and not in UTC
}

pub ListingOptions is cli.Cli { zone as zone_option }

pub const zone_option = "--zone NAME"

pub fn with_zone(words: Str, zone: SiteZone?) -> Text {
  if zone is some(name) { "{words} --zone {name}" } else { words }
}

// Returns none if the command line would refuse these words.
pub fn parse<T: cli.Cli + Owned>(words: [Str]) -> T? {
  cli.parse<T>("collector", words) catch _ { none }
}
