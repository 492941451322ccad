# Notes

## Open questions for the owner
SPEC.md is silent on these. Each answer is what the program does today.

1. **Who decides the required number of closed valves?** The piping does, for each pressure source.
   A planner can ask for more, and never for fewer. A bleed between two closed valves is allowed,
   but isn't demanded.
2. **When does a shift change?** At 07:00 and 19:00, Norwegian time, whether or not anyone tells the
   service. The area authority then has to issue the permit again, and a crew lead has to accept it.
3. **When is a permit live?** From the moment that its plan is accepted until it's finished or
   canceled. So it holds its valves before it's issued, and while it's suspended between shifts.
4. **May the piping change while work goes on?** No. It can be replaced only when every valve has
   been restored. A platform that's never free of permits would need a way round that.

## Rules that must always hold
1. Pressure can't reach my work: every path to it from a pressure source crosses the required number
   of valves that my own permit keeps closed.
2. My section is drained through a vent that my permit keeps open, and no vent is ever opened to
   pressure, either while isolating or while restoring.
3. No two live permits demand opposite positions of one valve.
4. A valve is never released while any live permit relies on it.
5. No permit is issued until one operator has set each of its valves, and another has verified it.
6. Nobody works on a permit that wasn't issued and accepted in the current shift.

## Other rules
