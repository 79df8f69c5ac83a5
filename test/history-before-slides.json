{"records":{"tests":{"T1":{"id":"T1","at":"2027-01-04T08:00:00.000Z","parts":[{"microscope":"north","kind":"lamp","name":"led"},{"microscope":"north","kind":"lens","name":"40x"},{"microscope":"north","kind":"filter","name":"gfp"},{"microscope":"north","kind":"detector","name":"camera"}],"outcome":"pass"},"T2":{"id":"T2","at":"2027-01-04T08:00:00.000Z","parts":[{"microscope":"north","kind":"lamp","name":"arc"},{"microscope":"north","kind":"lens","name":"20x"},{"microscope":"north","kind":"filter","name":"rfp"},{"microscope":"north","kind":"detector","name":"pmt"}],"outcome":"pass"},"T3":{"id":"T3","at":"2027-01-06T08:00:00.000Z","parts":[{"microscope":"north","kind":"lamp","name":"led"},{"microscope":"north","kind":"lens","name":"40x"},{"microscope":"north","kind":"filter","name":"gfp"},{"microscope":"north","kind":"detector","name":"camera"}],"outcome":"fail"}},"repairs":{"R1":{"id":"R1","at":"2027-01-06T14:00:00.000Z","parts":[{"microscope":"north","kind":"lens","name":"40x"}],"is_void":false}},"sessions":{"S1":{"id":"S1","owner":"Ana","start":"2027-01-05T09:00:00.000Z","end":"2027-01-05T11:00:00.000Z","parts":[{"microscope":"north","kind":"lamp","name":"led"},{"microscope":"north","kind":"lens","name":"40x"},{"microscope":"north","kind":"filter","name":"gfp"},{"microscope":"north","kind":"detector","name":"camera"}],"pictures":["fin-1.tif","fin-2.tif"]}}},"told":{"statuses":[[{"session_id":"S1","owner":"Ana"},"in_doubt"]]},"last_message":1}