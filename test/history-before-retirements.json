{"records":{"tests":{"T1":{"id":"T1","at":"2027-01-04T08:00:00.000Z","parts":[{"microscope":"north","kind":"lamp","name":"led"},{"microscope":"north","kind":"lens","name":"40x"},{"microscope":"north","kind":"filter","name":"gfp"},{"microscope":"north","kind":"detector","name":"camera"},{"microscope":"","kind":"slide","name":"beads"}],"outcome":"pass"},"T2":{"id":"T2","at":"2027-01-06T08:00:00.000Z","parts":[{"microscope":"north","kind":"lamp","name":"led"},{"microscope":"north","kind":"lens","name":"40x"},{"microscope":"north","kind":"filter","name":"gfp"},{"microscope":"north","kind":"detector","name":"camera"},{"microscope":"","kind":"slide","name":"beads"}],"outcome":"fail"}},"repairs":{"R1":{"id":"R1","at":"2027-01-06T12:00:00.000Z","parts":[{"microscope":"","kind":"slide","name":"beads"}],"is_void":false}},"sessions":{}},"told":{"statuses":[]},"last_message":0}