// One journey or run. The same address shows the road ahead, and then the review once she arrives.
import ../../src/journeys
import ./driving { Driving }
import ./layout { Shell }
import ./review { JourneyReview }
import ./run_review { RunReport }

view JourneyScreen(id: Text) at "/journeys/{id}" in Shell {
  live journey = await Server.journeys.one(id)

  match @journey {
    :driving(drive) => <Driving id={id} under_way={:journey(drive)}/>
    :ended(review) => <JourneyReview review={review}/>
    :running(run) => <Driving id={id} under_way={:run(run)}/>
    :run_ended(run) => <RunReport run={run}/>
  }
}
