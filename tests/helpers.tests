// What many tests need in order to call the package. The model and its readers and writers don't
// use this.

import onespelling { Layout, Place }
import ./model { Blueprint }

pub fn layout_of(blueprint: Blueprint) -> Layout {
  Layout.new(blueprint.tables[0].name, blueprint.tables, blueprint.identifier)
}

// Returns each place as it's shown.
pub fn paths_of(places: [Place]) -> List<Text> { places.map(place => "{place}") }
