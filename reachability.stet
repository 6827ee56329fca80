// Answers whether one node of a directed graph leads to another, without searching the graph.
//
// Each node gets two short lists of hubs, those that it reaches and those that reach it, and a
// query looks for a hub that's in both. Nodes are numbered from 0, and the graph may have loops.

pub module

import ./src/index
import ./src/links

pub const max_nodes = links.max_nodes

// Their calls and claims are in src/index.stet.
pub type Index = index.Index
pub type Removal = index.Removal
pub type EdgeChanges = index.EdgeChanges
pub type UnknownNode = index.UnknownNode
pub type InvalidNodeCount = index.InvalidNodeCount
