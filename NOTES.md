# Notes

## Open questions
- Should the new request's form also say so when a run is full, at 300 requests, or its author has made their 30? Rule 22 takes "takes no more requests" to mean locked or passed, as the warning at the top does. So that form can still say "That fits", and sending it is refused with the reason.

## Rules that always hold
Who may see and do what:
1. Only people who were invited can sign in, and a visitor sees nothing of the team's work. Nobody joins by an invitation whose known sender has since lost the right to send it.
2. Everyone on the team sees every run, request and sensor, since what one asks for changes what another's costs. Only telemetry engineers and admins see email addresses.
3. An engineer asks in their own name. Nobody else can reword or withdraw their request.
4. Only a telemetry engineer approves, defers or declines, sets a priority, applies a swap, gets a suggested list, adds the standing channels, plans or locks a run, or changes the sensors. An admin may do all that too, and gives out roles.

The logger:

5. Each sensor is recorded once, at the highest rate that an approved request needs. Nothing else is recorded.
6. A request is granted whole or left out. What was approved is what was asked for, and can't be reworded while it's approved.
7. What's approved never exceeds the run's capacity, whether requests are approved one by one, in a batch, in a swap or by two people at once, or the capacity is lowered.
8. Withdrawing a request never lowers a rate that another approved request still needs.
9. The cost shown for a request is what approving it would add, and the saving shown is what withdrawing it would free, on the run as it then stands.
10. When a list is locked, every sensor on it is on the car and can give its rate, even if someone is changing that sensor at the same moment.
11. A swap happens whole or not at all, and changes only the ticked requests, whatever anyone else does at that moment.
12. The load shown for a swap is what applying it would give.
13. A suggested list always fits, and has nothing unmeasurable.

The record:

14. A lock is final. A locked run never changes, and has no request left waiting.
15. No request is ever erased.
16. While any request names a sensor, that sensor can't be renamed, so an old list keeps its meaning.

The standing channels:

17. Setting or clearing a standing rate changes no run's list, load or requests.
18. An unlocked run warns of exactly the standing channels that are missing.
19. A press of "Add the standing channels" changes no other request, and two presses at once never make two requests.

The sensors:

20. No sensor is given a name that differs from another's, retired or not, only in capitals, spaces or invisible marks.

The page:

21. An open lock or withdrawal dialog never disagrees with the desk behind it.
22. A request form never says that something fits, or can be sent, while the page knows that the car can't measure it, or that the run is locked or has passed.
23. The ticks' bar never says that something fits while it would put on a request that the car can't measure.
24. Once the page says that a session has ended, it shows nothing of the team's work until someone signs in.

## Other rules that a user would notice
- An admin can invite someone to any role, and a telemetry engineer can only invite engineers.
- A telemetry engineer may disable or enable any engineer, whoever disabled them.
- An invitation's sender is whoever last sent it, and the People screen names them until it's accepted. It ends, as if withdrawn, once they're disabled or given a role that couldn't invite someone to the invitee's present role. Enabling or promoting them again doesn't bring it back, and people who have accepted stay.
- Promoting an invitee doesn't change their invitation's sender, and the invitation stands.
- Two sensors whose saved names already differ only in spaces stay as two, and can be used and edited. A new name for either has to differ from the other's, as rule 20 says.
- A sensor is retired, and never deleted. It can't then be asked for, but the requests that already name it stand. To revise one, its author has to drop that sensor.
- Telemetry may raise or lower a top rate at any time, but not to below the sensor's standing rate, unless that's lowered or cleared in the same save. Locked lists keep their rates.
- Telemetry can give a sensor a standing rate on its form, or clear it. It's a whole number from 1 to the top rate, and everyone sees it on the Sensors screen. No sensor starts with one, and at most 40 have one, counting retired sensors.
- A standing channel is missing when its sensor isn't retired, and the run's list doesn't record it at that rate or faster. Everyone sees the missing ones, with their rates, on any run that isn't locked, even if its day has passed.
- The lock's dialog names the missing standing channels on a line of their own. Neither they nor a change to a standing rate stop the lock. Another line says if an unmeasurable request holds it up.
- "Add the standing channels" makes a request called "Standing channels", in the presser's name, already approved and High. It asks for every standing rate as it then stands, missing or not, apart from those of retired sensors. From then on it's an ordinary request, and counts toward the limits.
- That press is refused if nothing is missing, if there's no room, or if that person couldn't send a request to that run. The button is there whenever the warning is, and a refusal says why. Without room, it says how much it needs, and saves nothing.
- A request is unmeasurable while it names a retired sensor, or a rate above its sensor's top rate. It can't then be approved, and a batch or a swap that would put one on is refused whole.
- Changing a sensor changes no request. An approved one that becomes unmeasurable keeps its room until it's deferred, declined or withdrawn, and holds up the lock. One that's only waiting doesn't. Once the sensor is restored, it's an ordinary request again.
- A refused approval or lock names each unmeasurable request with its sensor. After five of those, it counts the rest.
- Until a run is locked, an unmeasurable request's card says what's wrong, and the logger's list marks the sensor. A locked run has no such marks, on its list or its cards, and a CSV file never does.
- Both request forms mark a row that's retired or too fast, and then say that the car can't measure the request. They still show its cost.
- On a run that's locked or has passed, both forms say in the cost's panel that it takes no more requests, even while a rate is unreadable. The figures stay, including how far over the request would be, and so do the marks and what was typed. If a passed run is moved to a later day, its forms speak as usual again.
- All samples cost the same, whatever the sensor.
- A run can't be planned for a day that has passed. The team travels, so a day has passed only once it's over in every time zone.
- A run can be deleted only while it has no requests.
- A run whose day has passed takes no new or revised requests. Those that it has can still be decided or withdrawn.
- A request has 1 to 40 sensors, each once, and none faster than its top rate. One person can make 30 requests on a run.
- A run takes at most 300 requests, whatever their status. Those that it has can still be revised, and it can be locked however large they are. One that was saved with more still opens, but needn't be lockable.
- A half-written request or revision stays on its author's device until they send it, cancel it or sign out. Since the garage's laptops are shared, it may also be erased once their session ends, or someone else signs in on that device.
- While the page says that a session has ended, it shows only the sign-in form and its own messages, "Please sign in." and that it's waiting for the server. Every other notice is hidden, even a late one or one that names nothing, and so are dialogs and tooltips. Someone who signs in again on that page finds their form as they left it. A notice needn't come back.
- A request that doesn't fit can still be sent, since telemetry may make room for it.
- Revising a request puts it back in the queue, even if it was deferred, declined or withdrawn. An approved one has to be withdrawn first.
- A telemetry engineer may approve their own request.
- An approval that fits goes through, even if its cost has risen since it was shown.
- A deferred request stays on its run, where it can still be approved until the lock. Its author chooses whether to ask on another run.
- A request keeps no history. A revision or a new decision erases the last reason, and nothing records who decided.
- Until a run is locked, telemetry can change a decision, but can't bring back a withdrawn request. Declining takes a reason.
- A declined request can be revised, but not withdrawn, since it's already left out.
- A request is High, Normal or Low. Unless "Add the standing channels" made it, it starts as waiting and Normal, even if it has that title or is sent by "Ask again on…". One that was saved before there were priorities is Normal.
- Until a run is locked, telemetry can set the priority of any request that isn't withdrawn, unless it has changed since it was shown. That changes no status and no load.
- A new priority counts as a change to the request everywhere. So an approval, a deferral, a decline, a withdrawal or a lock from a screen that didn't show it is refused once.
- Revising a High request makes it Normal, even if its words stay the same, and the form says so. A Low one stays Low.
- Everyone sees High or Low on a card. Waiting cards go by priority, and then oldest first. A request's age is from when it was first sent, whatever its revisions.
- Until a run is locked, anyone can tick any request that isn't withdrawn. A tick on an approved one means taking it off, and on any other, putting it on. The bar shows which would come off, how many go on, the resulting load, and what's then free or over. If a request that would go on is unmeasurable, it names that one in place of what's free. One that comes off or isn't ticked makes no difference, and nor does a day that has passed.
- Applying a swap defers those coming off, with the reason "It was taken off to make room.", and approves the others. It needn't put anything on, and only the resulting load has to fit, on the run as it then stands. It's refused if a ticked request has changed since it was shown, even in priority.
- A ticked request loses its tick once it's revised, decided, withdrawn or given another priority, whichever tab is open.
- Ticks survive going between a run's two tabs, along with a suggestion's warning that it may not be the best. They needn't survive a reload or leaving the run, and never carry over to another run. The logger's list shows only what's approved, whatever is ticked.
- "Suggest a list" replaces the ticks with the swap that leads to the best list, and saves nothing. If there's nothing to change, the page says so. If the desk changes while a suggestion is on its way, the ticks may stay as they were, and the page then asks for another press.
- The candidates for that list are the waiting and approved requests that the car can measure. So an approved one that's unmeasurable is ticked to come off, and one that a swap has taken off isn't suggested again.
- Of the lists of candidates that fit, the best has the most High requests. Ties go in turn to the most Normal, the most Low, the fewest approved ones taken off, the smallest load, and the list that has the oldest request on which the two differ.
- With up to 20 candidates, the suggestion is exactly the best. With more, the page says that it may not be. Even then no candidate that's left out would still fit, and it's no worse than keeping the approved candidates, or than starting empty and taking each one that fits, by priority and then oldest first.
- The same desk always gives the same suggestion, worked out within two seconds, even for 300 requests.
- Locking defers whatever is still waiting. It's refused if the run has been edited, or a request has arrived or changed, since the list was shown.
- The dialogs for locking, withdrawing and deleting a run follow the desk while they're open. A change that stops the decision still does, even if the dialog has shown it. A changed saving doesn't stop a withdrawal.
- Such a dialog closes, with a notice, if its button goes, as when its request is decided or someone else locks the run.
- A locked list and its CSV file show each sensor's present part of the car.
- Until a run is locked, its CSV file's name ends in " (draft).csv", even if its day has passed.
