# Notes

## Rules that must always hold
1. Nothing is gained or lost. However I pour, portion or separate, each component's masses add up to exactly what they did before.
2. No mass is ever negative, and I can't take more than there is.
3. A portion has the same shares as the mixture that it came from, and a separation recovers each component at exactly its rate.
4. If I pour in the suggested addition, I get exactly the share that I asked for.
5. A target is refused only if no addition reaches it, and the range that I'm told is exactly what can be reached.
6. A call that's refused changes nothing.
