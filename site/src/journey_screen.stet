// One journey. The same address shows the road ahead, and then the review once she arrives.
import ../../src/journeys
import ./driving { Driving }
import ./layout { Shell }
import ./review { JourneyReview }

view JourneyScreen(id: Text) at "/journeys/{id}" in Shell {
  live journey = await Server.journeys.one(id)

  match @journey {
    :driving(drive) => <Driving id={id} drive={drive}/>
    :ended(review) => <JourneyReview review={review}/>
    :running(_) | :run_ended(_) => {}
  }
}
