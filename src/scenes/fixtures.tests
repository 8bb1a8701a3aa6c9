// The reference files that the scenes use. Each `with_` function runs a scene on a simulated
// machine that has the real main, and its files in the folder ref.
import server/scenarios { write_file }
import ../main

// These files are small, and the other fixtures start from them.
pub fn with_desk(scene: fn()) {
  scenarios.run(
    main.main,
    autostart: false,
    files: [
      (
        "ref/rate_centers.csv",
        "name,prefixes\nAsh,503-555\nBirch Falls,\nBirch Hill,\nCedar Hill,\n",
      ),
      ("ref/carriers.csv", "name\nAcme Wireless\nAcme Telephone\n"),
      ("ref/consolidations.csv", "absorbed,into,effective\nAsh,Birch Hill,2024-07-15\n"),
    ],
    scene,
  )
}

// These files have names that are easily taken for others.
pub fn with_lookalikes(more_centers: Str = "", scene: fn()) {
  centers = """
    name,prefixes
    "Alder Creek, OR",541-555
    "Cedar Valley, OR",458-555
    "Dale Junction, OR",
    "Elk Harbor, WA",206-555
    "New York Zone 12, NY",212-555
    "Portland, ME",207-555
    "West Salem, OR",503-555
    """
  carriers = "name\nCascade Fiber\nCascade Telephone\nCascade Wireless\nHarbor Fiber\nLevel 3\n"
  consolidations = """
    absorbed,into,effective
    "Alder Creek, OR","Cedar Valley, OR",2019-03-01
    "Dale Junction, OR","Cedar Valley, OR",2021-01-01
    """
  with_desk(() => {
    write_file("ref/rate_centers.csv", "{centers}\n{more_centers}")
    write_file("ref/carriers.csv", carriers)
    write_file("ref/consolidations.csv", consolidations)
    scene()
  })
}

// These files have consolidations that are still to come, and don't list the prefix 503-557.
pub fn with_future_consolidations(scene: fn()) {
  centers = """
    name,prefixes
    "Alder Creek, OR",503-555
    "Birch Hill, OR",
    "Cedar Valley, OR",503-556
    "Dale Junction, OR",503-558
    "Elk Harbor, WA",206-555
    "Fern Lake, WA",360-555
    "Glen Falls, WA",564-555
    Holly Bay,

    """
  consolidations = """
    absorbed,into,effective
    "Alder Creek, OR","Birch Hill, OR",2019-03-01
    "Birch Hill, OR","Cedar Valley, OR",2024-07-15
    "Dale Junction, OR","Cedar Valley, OR",2028-01-01
    "Fern Lake, WA","Elk Harbor, WA",2030-06-01
    "Elk Harbor, WA",Holly Bay,2029-02-01
    "Glen Falls, WA","Elk Harbor, WA",2027-09-01

    """
  with_desk(() => {
    write_file("ref/rate_centers.csv", centers)
    write_file("ref/carriers.csv", "name\nCascade Wireless\nHarbor Fiber\n")
    write_file("ref/consolidations.csv", consolidations)
    scene()
  })
}

// Most of these centers and carriers have aliases.
pub fn with_aliases(scene: fn()) {
  centers = """
    name,prefixes,aliases
    "Alder Creek, OR",503-555,ALDER CRK
    "Birch Hill, OR",,
    "Cedar Valley, OR",541-555, CEDAR VLY ;;Old Quarry;
    "Dale Junction, OR",,DALE JCT
    "Elk Harbor, WA",206-555,Cañon Quay
    "Birch Falls, WA",360-555,

    """
  carriers = """
    name,aliases
    Cascade Telephone,Timberline Tel; CASCADE TELCO
    Cascade Wireless,
    Harbor Fiber,Quickline

    """
  consolidations = """
    absorbed,into,effective
    "Alder Creek, OR","Birch Hill, OR",2019-03-01
    "Dale Junction, OR","Cedar Valley, OR",2021-01-01
    "Birch Hill, OR","Cedar Valley, OR",2024-07-15
    "Birch Falls, WA","Elk Harbor, WA",2030-01-01

    """
  with_desk(() => {
    write_file("ref/rate_centers.csv", centers)
    write_file("ref/carriers.csv", carriers)
    write_file("ref/consolidations.csv", consolidations)
    scene()
  })
}

// Adds names that digits alone can find to with_desk's, each as a rate center and as a carrier.
pub fn with_numbered_names(scene: fn()) {
  names = ["Salem, OR", "Salem, MA", "Portland Zone 1, OR", "Peña 7", "2"]
  rows = names.map(name => "\"{name}\",\n").join("")
  with_desk(() => {
    replace_in_file("ref/rate_centers.csv", "prefixes\n", "prefixes\n{rows}")
    write_file(
      "ref/carriers.csv",
      "name,aliases\n{rows}Acme Wireless,\"Salem, Inc.\"\nAcme Telephone,\n",
    )
    scene()
  })
}

// The test gives the rows of the rate centers and of the consolidations.
pub fn with_centers(centers: Str, consolidations: Str = "", scene: fn()) {
  with_desk(() => {
    write_file("ref/rate_centers.csv", "name,prefixes,aliases\n{centers}")
    write_file("ref/carriers.csv", "name,aliases\nHarbor Fiber,Quickline\nLevel 3,\n")
    write_file("ref/consolidations.csv", "absorbed,into,effective\n{consolidations}")
    scene()
  })
}

// These are rows for with_centers.
pub const three_towns = """
  "Ash, OR",503-555,
  "Birch, OR",,
  "Cedar, OR",541-555,
  """

// These are too. Each alias could be read as a search or as a choice from a list.
pub const towns_with_odd_aliases = """
  "West Salem, OR",503-555,"Salem, OR"
  "Portland, OR",971-555,PORTLAND
  "Portland, ME",207-555,1
  """

pub fn replace_in_file(path: Str, from: Str, to: Str) {
  text = scenarios.read_file(path) else panic("the test wrote this file")
  write_file(path, text.replace(from, to))
}
