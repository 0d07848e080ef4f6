import boatbus { BusError, Event, Frame, Node, NodeSet, Noise }

pub fn misread_by(node: Node) -> Noise { Noise { misread_by: NodeSet.of([node]) } }

pub fn errors_of(events: [Event], node: Node) -> List<BusError> {
  events.filter_map(event => {
    if event.nodes.has(node) and event.kind is :error(error) { error } else { none }
  })
}

pub fn received_by(events: [Event], node: Node) -> List<Frame> {
  events.filter_map(event => {
    if event.nodes.has(node) and event.kind is :received(frame) { frame } else { none }
  })
}
