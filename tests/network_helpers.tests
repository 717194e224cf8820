// Ways for the tests of networks to write one out, or compare it with the model's.

import crossings { Dots, Network, Segment }
import ./model

pub fn vertices_as_text(net: Network) -> Text { net.vertices.map(p => "({p.x},{p.y})").join(", ") }

pub fn routes_as_text(net: Network) -> Text {
  List.filled_by(net.segment_count, k => "{net.route(k)}".replace(" ", "")).join(", ")
}

pub fn edges_as_text(net: Network) -> Text {
  List
    .filled_by(net.edges.size, k => {
      sources =
        net.sources(k).map(each => "{each.segment}{if each.is_forward { "f" } else { "b" }}")
      "{net.edges[k].first}-{net.edges[k].second} ({sources.join(", ")})"
    })
    .join(", ")
}

pub fn expect_model_agrees(segments: [Segment], net: Network, dots: Dots = :attached) {
  vertices = model.vertices_of(segments)
  routes = match dots {
    :attached => segments.map(segment => model.route_of(segment, vertices))
    :loose => model.loose_routes_of(segments)
  }

  expect net.vertices == vertices
  for k, route in routes { expect net.route(k) == route }

  edges = model.edges_of(routes)
  ends = edges.map(edge => edge.0)
  expect net.edges.map(edge => (edge.first, edge.second)) == ends
  for k, (_, sources) in edges {
    expect net.sources(k).map(each => (Int(each.segment), each.is_forward)) == sources
  }

  for k in 0..vertices.size {
    expect net.around(k) == model.edges_around(k, vertices, ends)
  }
}
