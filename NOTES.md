# Notes

"Telemetry" means a telemetry engineer or an admin. A request is "unmeasurable" while it names a retired sensor, or a rate above its sensor's top rate.

## Rules that always hold
Who may see and do what:

1. Only people who were invited can sign in, and nobody joins by an invitation whose known sender has since lost the right to send it.
2. A visitor sees nothing of the team's work. Nor does a page that says that its session has ended, until someone signs in.
3. Everyone on the team sees every run, request and sensor, since what one asks for changes what another's costs. Only telemetry sees email addresses.
4. An engineer asks in their own name. Nobody else can reword or withdraw their request.
5. Only telemetry approves, defers or declines, sets a priority, applies a swap, gets a suggested list, adds the standing channels, plans or locks a run, or changes the sensors. Only an admin gives out roles.

The logger:

6. Each sensor is recorded once, at the highest rate that an approved request needs, and nothing else is recorded. So withdrawing a request never lowers a rate that another still needs.
7. A request is granted whole or left out. What was approved is what was asked for, and can't be reworded while it's approved.
8. What's approved never exceeds the run's capacity, whether requests are approved one by one, in a batch, in a swap or by two people at once, or the capacity is lowered.
9. The cost shown for a request is what approving it would add, the saving is what withdrawing it would free, and the load shown for a swap is what applying it would give, all on the run as it then stands.
10. A swap happens whole or not at all, and changes only the ticked requests, whatever anyone else does at that moment.
11. Nothing unmeasurable is sent, approved or locked onto a list, even if someone is changing its sensor at the same moment.
12. A suggested list always fits, and has nothing unmeasurable.

The record:

13. A lock is final. A locked run never changes, and has no request left waiting.
14. No request is ever erased.

The sensors:

15. While any request names a sensor, that sensor can't be renamed, so an old list keeps its meaning.
16. No sensor is given a name that differs from another's, retired or not, only in capitals, spaces or invisible marks.
17. Changing a sensor, or its standing rate, changes no run's list, load or requests.
18. An unlocked run warns of exactly the standing channels that are missing. A press of "Add the standing channels" changes no other request, and two presses at once never make two.

The page:

19. An open lock or withdrawal dialog never disagrees with the desk behind it.
20. Neither a request's form nor the ticks' bar says that something fits, or can be sent, while the page knows that it would ask for or put on something unmeasurable. Nor does a form while the page knows that its run is locked or has passed.

## Other rules that a user would notice
These are the ones that SPEC.md and README.md don't give.

### People
- An admin can invite someone to any role, and a telemetry engineer can only invite engineers. A telemetry engineer may disable or enable any engineer, whoever disabled them.
- An invitation's sender is whoever last sent it, and the People screen names them until it's accepted. Promoting the invitee neither changes its sender nor ends it.
- An invitation ends, as if withdrawn, once its sender is disabled or given a role that couldn't invite someone to the invitee's present role. Enabling or promoting the sender again doesn't bring it back, and people who have accepted stay.
- Once a session has ended, the page shows only the sign-in form and its own messages, "Please sign in." and that it's waiting for the server. Dialogs, tooltips and all other notices are hidden, even late ones. Someone who signs in again on that page finds their form as they left it, but a notice needn't come back.

### Sensors
- A sensor is retired, and never deleted. All samples cost the same, whatever the sensor.
- Telemetry may raise or lower a top rate at any time, but not to below the sensor's standing rate, unless that's lowered or cleared in the same save.
- Twins that were saved earlier can be used and edited, but a new name for either has to keep rule 16.

### Runs
- A run can't be planned for a day that has passed, or moved to one. The team travels, so a day has passed only once it's over in every time zone.
- A run whose day has passed takes no new or revised requests, unless it's moved to a later day. It can still be edited, and its requests can be decided or withdrawn.
- On a run that's locked or has passed, both request forms say in the cost's panel that it takes no more requests, even while a rate is unreadable. The figures stay, including how far over the request would be, and so do the marks and what was typed.
- A run can be deleted only while it has no requests.
- A run's limit of 300 counts requests of every status. A full run's requests can still be revised, and it can be locked however large they are. One that was saved with more still opens, but needn't be lockable.

### Requests
- A request has 1 to 40 sensors, each once. One that doesn't fit can still be sent, since telemetry may make room for it.
- A half-written request or revision stays on its author's device until they send it, cancel it or sign out. Since the garage's laptops are shared, it may also be erased once their session ends, or someone else signs in on that device.
- Revising a request puts it back in the queue, even if it was deferred, declined or withdrawn. An approved one has to be withdrawn first. A declined one can't be withdrawn, since it's already left out.
- Revising makes a High request Normal even if its words stay the same, and the form says so.
- A deferred request stays on its run, and its author chooses whether to ask on another. There it starts as waiting and Normal, even if it's called "Standing channels".
- A request keeps no history. A revision or a new decision erases the last reason, and nothing records who decided.

### Decisions
- Until a run is locked, telemetry can change a decision, but can't bring back a withdrawn request. Declining takes a reason. A telemetry engineer may approve their own request.
- An approval that fits goes through, even if its cost has risen since it was shown. A changed saving doesn't stop a withdrawal either.
- Everyone sees High or Low on a card, and a request that was saved before there were priorities is Normal. A priority changes no status and no load. Waiting cards go by priority, and then by when they were first sent, whatever their revisions.
- The dialogs for locking, withdrawing and deleting a run follow the desk while they're open. A change that stops the decision still does, once, even if the dialog has shown it. Such a dialog closes, with a notice, if its button goes, as when its request is decided or someone else locks the run.

### Unmeasurable requests
- An unmeasurable request stands, and is an ordinary one again once its sensor is restored. To revise it, its author has to drop that sensor or slow it down. An approved one keeps its room until it's deferred, declined or withdrawn, and holds up the lock, as a line in the lock's dialog says. One that's only waiting doesn't.
- A batch or a swap that would put one on is refused whole. A refused approval or lock names each such request with its sensor, and after five of those it counts the rest.
- Until the run is locked, the request's card says what's wrong, and the logger's list marks the sensor. A CSV file never has such marks. Both request forms mark a row that's retired or too fast, say that the car can't measure the request, and still show its cost.

### Standing channels
- A standing rate is a whole number from 1 to the top rate. Telemetry sets or clears it on the sensor's form, and everyone sees it on the Sensors screen. No sensor starts with one, and retired sensors count toward the limit of 40.
- Everyone sees the missing channels, with their rates, even if the run's day has passed. The lock's dialog names them on a line of their own. Neither they nor a change to a standing rate stop the lock.
- Telemetry has the button "Add the standing channels" whenever the warning is there. A press asks for every standing rate of the sensors on the car, missing or not, in what's then an ordinary request that counts toward the limits. It's refused, with the reason, if that person couldn't send a request to that run, or if there's no room, when it says how much it needs.

### Ticks and suggestions
- Until a run is locked, anyone can tick any request that isn't withdrawn. A tick on an approved one means taking it off, and on any other, putting it on. The logger's list shows only what's approved, whatever is ticked.
- The ticks' bar shows which would come off, how many go on, the resulting load, and what's then free or over, even if the day has passed. If one that would go on is unmeasurable, the bar names it in place of what's free.
- A swap needn't put anything on. Those that come off are deferred with the reason "It was taken off to make room."
- A request loses its tick once it's revised, decided, withdrawn or given another priority, whichever tab is open. Otherwise ticks survive going between a run's two tabs, along with a suggestion's warning. They needn't survive a reload or leaving the run, and never carry over to another run.
- "Suggest a list" replaces the ticks and saves nothing. If there's nothing to change, the page says so. If the desk changes while a suggestion is on its way, the ticks may stay as they were, and the page then asks for another press.
- Its candidates are the waiting and approved requests that the car can measure. So an approved one that's unmeasurable is ticked to come off, and one that a swap has taken off isn't suggested again.
- Of the lists of candidates that fit, the best has the most High requests. Ties go in turn to the most Normal, the most Low, the fewest approved ones taken off, the smallest load, and the list that has the oldest request on which the two differ.
- With up to 20 candidates, the suggestion is exactly the best. With more, the page warns that it may not be. Even then no candidate that's left out would still fit, and it's no worse than keeping the approved candidates, or than starting empty and taking each one that fits, by priority and then oldest first.

### The list and its file
- A locked list and its CSV file keep their rates, and show each sensor's present part of the car.
- Until a run is locked, its CSV file's name ends in " (draft).csv", even if its day has passed.
