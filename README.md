# Roster builder

A terminal tool that reads the instrumentation shorthand for a concert's works, and finds the fewest extra musicians that an orchestra must hire.
