# Notes

## Open questions
- Is "the shallowest waiting task" the shallowest in the whole cluster? No node can see that, so it's the shallowest at the node that the thief asked.
- What happens when the node with the original problem dies? Nothing above it can restart it, so the lowest-numbered node that still seems alive does.
- How is salvaged work measured? In tasks: those in the final answer that came inside an adopted result. Each counts once, however often it was adopted.

## Rules that must always hold
1. The answer is the one that a single machine gives, whatever is lost, repeated or crashes.
2. A parent combines exactly one result for each child, in the children's order.
3. A thief gets the shallowest task that's waiting at the node it asked.
4. A node never computes or lends a task whose result it knows, nor any part of that task.
5. When a parent's node dies, the results that its surviving children finished reach the restarted parent, even if messages are lost.
6. As long as one node stays up, the answer arrives.
7. The same command prints the same report.
