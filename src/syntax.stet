// A model as it's written. Its nodes are in one list, and a name's node leads to its definition, so
// recursion is a cycle.
import ./events { Event }

pub type NodeId = Size

pub type Node =
  | stop
  | named(NodeId)                          // a process's name, and its definition
  | prefix(Event, NodeId)                  // event -> P
  | external(List<NodeId>)                 // P [] Q
  | internal(List<NodeId>)                 // P |~| Q
  | parallel(NodeId, List<Event>, NodeId)  // P [| shared |] Q, or P ||| Q
  | hide(NodeId, List<Event>)              // P \ hidden

// `node` is the name's own node, and `offset` is where the definition begins in the file.
pub data Definition { name: Text, node: NodeId, offset: Size }

// The first definition is the process that the file describes.
pub data Syntax { nodes: List<Node>, definitions: List<Definition> } where definitions.size > 0
