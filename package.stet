stet 56 sha384:658c0ceddce032c2ec93ad0d6c2df790ca35b82e3f3ce2910de0543e517042ed50e513aa28f6096ac7d51be6bb79e9c1

// The sites that the page may load from or send to. It checks each address against this as it runs (stet doc NEEDS, Pages).
limits site
  may connect to self

  // There's one collection, in one library, in one town. Whoever could make another could put it in
  // their place, and so get around the laws.
  only site/src/town/town may use site/src/rules/collection.Collection.new
  only site/src/town/town may use site/src/service/library.Library.new
  only site/src/town/opening may use site/src/town/town.Town.new
  only site/src/state/world may use site/src/town/opening.town

  // Whoever could make up a forecast could have any copy pulled for a request.
  only site/src/service/fleet may use site/src/rules/timetable.Timetable.new
  only site/src/service/fleet may use site/src/rules/allotment.Forecast.new

  // A layout says where the books belong, which they take a while to reach. Whatever picked a book by
  // one would miss the book that's drawn there.
  only site/src/draw/scene, site/src/state/picture may use site/src/layout/layout.Layout.new

ui site/
