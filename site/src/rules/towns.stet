// The towns whose sunset the page can work out. Anywhere else, the photographer types it in.

pub table Town  | label: Str       | latitude: F64 | longitude: F64 | zone: Str {
  adelaide      | "Adelaide"       | -34.93        | 138.60         | "Australia/Adelaide"
  amsterdam     | "Amsterdam"      | 52.37         | 4.90           | "Europe/Amsterdam"
  athens        | "Athens"         | 37.98         | 23.73          | "Europe/Athens"
  atlanta       | "Atlanta"        | 33.75         | -84.39         | "America/New_York"
  auckland      | "Auckland"       | -36.85        | 174.76         | "Pacific/Auckland"
  austin        | "Austin"         | 30.27         | -97.74         | "America/Chicago"
  bali          | "Bali"           | -8.65         | 115.22         | "Asia/Makassar"
  barcelona     | "Barcelona"      | 41.39         | 2.17           | "Europe/Madrid"
  bath          | "Bath"           | 51.38         | -2.36          | "Europe/London"
  berlin        | "Berlin"         | 52.52         | 13.40          | "Europe/Berlin"
  boston        | "Boston"         | 42.36         | -71.06         | "America/New_York"
  brisbane      | "Brisbane"       | -27.47        | 153.03         | "Australia/Brisbane"
  buenos_aires  | "Buenos Aires"   | -34.60        | -58.38         | "America/Argentina/Buenos_Aires"
  cape_town     | "Cape Town"      | -33.92        | 18.42          | "Africa/Johannesburg"
  charleston    | "Charleston"     | 32.78         | -79.93         | "America/New_York"
  chicago       | "Chicago"        | 41.88         | -87.63         | "America/Chicago"
  copenhagen    | "Copenhagen"     | 55.68         | 12.57          | "Europe/Copenhagen"
  delhi         | "Delhi"          | 28.61         | 77.21          | "Asia/Kolkata"
  denver        | "Denver"         | 39.74         | -104.99        | "America/Denver"
  dubai         | "Dubai"          | 25.20         | 55.27          | "Asia/Dubai"
  dublin        | "Dublin"         | 53.35         | -6.26          | "Europe/Dublin"
  edinburgh     | "Edinburgh"      | 55.95         | -3.19          | "Europe/London"
  florence      | "Florence"       | 43.77         | 11.26          | "Europe/Rome"
  honolulu      | "Honolulu"       | 21.31         | -157.86        | "Pacific/Honolulu"
  istanbul      | "Istanbul"       | 41.01         | 28.98          | "Europe/Istanbul"
  lagos         | "Lagos"          | 6.52          | 3.38           | "Africa/Lagos"
  lisbon        | "Lisbon"         | 38.72         | -9.14          | "Europe/Lisbon"
  london        | "London"         | 51.51         | -0.13          | "Europe/London"
  los_angeles   | "Los Angeles"    | 34.05         | -118.24        | "America/Los_Angeles"
  madrid        | "Madrid"         | 40.42         | -3.70          | "Europe/Madrid"
  manchester    | "Manchester"     | 53.48         | -2.24          | "Europe/London"
  melbourne     | "Melbourne"      | -37.81        | 144.96         | "Australia/Melbourne"
  mexico_city   | "Mexico City"    | 19.43         | -99.13         | "America/Mexico_City"
  miami         | "Miami"          | 25.76         | -80.19         | "America/New_York"
  minneapolis   | "Minneapolis"    | 44.98         | -93.27         | "America/Chicago"
  montreal      | "Montreal"       | 45.50         | -73.57         | "America/Toronto"
  mumbai        | "Mumbai"         | 19.08         | 72.88          | "Asia/Kolkata"
  nairobi       | "Nairobi"        | -1.29         | 36.82          | "Africa/Nairobi"
  nashville     | "Nashville"      | 36.16         | -86.78         | "America/Chicago"
  new_york      | "New York"       | 40.71         | -74.01         | "America/New_York"
  paris         | "Paris"          | 48.86         | 2.35           | "Europe/Paris"
  perth         | "Perth"          | -31.95        | 115.86         | "Australia/Perth"
  phoenix       | "Phoenix"        | 33.45         | -112.07        | "America/Phoenix"
  reykjavik     | "Reykjavík"      | 64.15         | -21.94         | "Atlantic/Reykjavik"
  rome          | "Rome"           | 41.90         | 12.50          | "Europe/Rome"
  san_francisco | "San Francisco"  | 37.77         | -122.42        | "America/Los_Angeles"
  sao_paulo     | "São Paulo"      | -23.55        | -46.63         | "America/Sao_Paulo"
  seattle       | "Seattle"        | 47.61         | -122.33        | "America/Los_Angeles"
  seoul         | "Seoul"          | 37.57         | 126.98         | "Asia/Seoul"
  singapore     | "Singapore"      | 1.35          | 103.82         | "Asia/Singapore"
  stockholm     | "Stockholm"      | 59.33         | 18.07          | "Europe/Stockholm"
  sydney        | "Sydney"         | -33.87        | 151.21         | "Australia/Sydney"
  tokyo         | "Tokyo"          | 35.68         | 139.69         | "Asia/Tokyo"
  toronto       | "Toronto"        | 43.65         | -79.38         | "America/Toronto"
  vancouver     | "Vancouver"      | 49.28         | -123.12        | "America/Vancouver"
  vienna        | "Vienna"         | 48.21         | 16.37          | "Europe/Vienna"
  warsaw        | "Warsaw"         | 52.23         | 21.01          | "Europe/Warsaw"
  washington    | "Washington, DC" | 38.91         | -77.04         | "America/New_York"
}
