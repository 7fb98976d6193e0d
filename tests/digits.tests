// Old terms that begin or end with a digit, which may touch a letter without making a hump.

import ./helpers { renamed }

test "a new term doesn't run into the word that a digit followed" {
  expect renamed("show404Page", [("404 page", "error screen")]) == "showErrorScreen"
  expect renamed("my3dModel", [("3D model", "mesh file")]) == "myMeshFile"
  expect renamed("HTTP404_PAGE", [("404 page", "error screen")]) == "HTTP_ERROR_SCREEN"
}

test "a term that touches a letter is part of a name, and gets no space" {
  expect renamed("enable2FA", [("2FA", "second factor")]) == "enableSecondFactor"
  expect renamed("enable2fa", [("2FA", "second factor")]) == "enable_second_factor"
  expect renamed("s3URL", [("S3", "blob store")]) == "blobStoreURL"
}
