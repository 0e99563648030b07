# Notes

## Open questions
- **Should an admin who promotes someone else's invitee become the sender?** For now the sender is still whoever last sent the mail, and the invitation stands, even if it's now for a role that they couldn't have invited to. It ends if that sender is later disabled or given such a role, but not if the admin is.
- **Does a run that was saved with over 300 requests have to be lockable?** For now it opens and takes no new ones, but its lock still has to fit in a call of 2 MB, so one with 720 requests of 40 sensors still can't be locked. The alternative is a larger limit on that one call.

## Rules that always hold
Who may see and do what:
1. Only people who were invited can sign in, and a visitor sees nothing of the team's work. Nobody joins by an invitation whose known sender has since lost the right to send it.
2. Everyone on the team sees every run, request and sensor, since what one asks for changes what another's costs. Only telemetry engineers and admins see email addresses.
3. An engineer asks in their own name. Nobody else can reword or withdraw their request.
4. Only a telemetry engineer approves, defers or declines, plans or locks a run, or changes the sensors. An admin may do all that too, and gives out roles.

The logger:

5. Each sensor is recorded once, at the highest rate that an approved request needs. Nothing else is recorded.
6. A request is granted whole or left out. What was approved is what was asked for, and can't be reworded while it's approved.
7. What's approved never exceeds the run's capacity, whether requests are approved one by one, in a batch or by two people at once, or the capacity is lowered.
8. Withdrawing a request never lowers a rate that another approved request still needs.
9. The cost shown for a request is what approving it would add, and the saving shown is what withdrawing it would free, on the run as it then stands.
10. When a list is locked, every sensor on it is on the car and can give its rate, even if someone is changing that sensor at the same moment.

The record:

11. A lock is final. A locked run never changes, and has no request left waiting.
12. No request is ever erased.
13. While any request names a sensor, that sensor can't be renamed, so an old list keeps its meaning.

## Other rules that a user would notice
- An admin can invite someone to any role, and a telemetry engineer can only invite engineers.
- An invitation's sender is whoever last sent it, and the People screen names them until it's accepted. It ends, as if withdrawn, once they're disabled or given a role that couldn't invite someone to the invitee's present role. Enabling or promoting them again doesn't bring it back, and people who have accepted stay.
- A sensor can't be given another's name, whatever the capitals, the spacing or any invisible marks.
- A sensor is retired, and never deleted. It can't then be asked for, but the requests that already name it stand. To revise one, its author has to drop that sensor.
- Telemetry may raise or lower a top rate at any time. Locked lists keep their rates.
- A request is unmeasurable while it names a retired sensor, or a rate above its sensor's top rate. It can't then be approved, and a batch that holds one is refused whole.
- Changing a sensor changes no request. An approved one that becomes unmeasurable keeps its room until it's deferred, declined or withdrawn, and holds up the lock. One that's only waiting doesn't. Once the sensor is restored, it's an ordinary request again.
- A refused approval or lock names each unmeasurable request with its sensor. After five of those, it counts the rest.
- Until a run is locked, an unmeasurable request's card says what's wrong, and the logger's list marks the sensor. A locked run has no such marks, on its list or its cards, and a CSV file never does.
- All samples cost the same, whatever the sensor.
- A run can't be planned for a day that has passed. The team travels, so a day has passed only once it's over in every time zone.
- A run can be deleted only while it has no requests.
- A run whose day has passed takes no new or revised requests. Those that it has can still be decided or withdrawn.
- A request has 1 to 40 sensors, each once, and none faster than its top rate. One person can make 30 requests on a run.
- A run takes at most 300 requests, whatever their status. Those that it has can still be revised, and it can be locked however large they are.
- A half-written request or revision stays on its author's device until they send it, cancel it or sign out.
- A request that doesn't fit can still be sent, since telemetry may make room for it.
- Revising a request puts it back in the queue, even if it was deferred, declined or withdrawn. An approved one has to be withdrawn first.
- A telemetry engineer may approve their own request.
- An approval that fits goes through, even if its cost has risen since it was shown.
- A deferred request stays on its run, where it can still be approved until the lock. Its author chooses whether to ask on another run.
- A request keeps no history. A revision or a new decision erases the last reason, and nothing records who decided.
- Until a run is locked, telemetry can change a decision, but can't bring back a withdrawn request. Declining takes a reason.
- A declined request can be revised, but not withdrawn, since it's already left out.
- A request that's ticked for a batch loses its tick once it's revised, decided or withdrawn.
- Locking defers whatever is still waiting. It's refused if the run has been edited, or a request has arrived or changed, since the list was shown.
- A locked list and its CSV file show each sensor's present part of the car.
- Until a run is locked, its CSV file's name ends in " (draft).csv", even if its day has passed.
