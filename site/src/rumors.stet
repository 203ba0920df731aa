// The words of the square's gossip, which are the same in the post and beside a history's gaps.
import ./rules/kinds { Form }
import ./rules/news { News }
import ./words { countries, country, holder_name }

pub fn wording(rumor: News) -> Text {
  match rumor {
    :parcel(from, to, form) => "{parcel_hint(form)} left {holder_name(from)} for {holder_name(to)}."
    :dinner(host, guests, material) =>
      "{country(host)} showed something {material.name} to {countries(guests)}."
    else => panic("a letter isn't a rumor")
  }
}

table parcel_hint(form: Form) -> Str {
  :vase     => "A crate marked “fragile”"
  :clock    => "A ticking parcel"
  :teapot   => "A parcel with a spout"
  :saber    => "A long, sharp parcel"
  :fan      => "A flat, fluttery parcel"
  :goblet   => "A box smelling of wine"
  :songbird => "A chirping parcel"
  :elephant => "A parcel with a trunk"
}
