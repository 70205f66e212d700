import icons { Icon }
import router
import ../../src/drill

// Starts the user's next journey, or goes back to the one that she has under way.
pub view StartButton(label: Str) {
  <button
    class="primary"
    on.click={
      id = await Server.drill.start()
      router.push("/journeys/{id}")
    }
  >
    <Icon name={icons.truck}/>
    {label}
  </button>
}
